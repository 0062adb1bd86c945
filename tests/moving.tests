// A comment follows its code when the code moves, unless it could be in two places.
import /support/ways { both_ways, describe }
import ./helpers { all_three, find, index_of, locate, on_line, refund, report, shipping, shop }

test "every line of a function follows it down its file" {
  line = each(1..=6)
  expect locate([("a", all_three)], line, line, [("a", refund + report + shipping)])
    == "placed a:{line + 11}"
}

test "every line of a function follows it into a class in another file" {
  line = each(1..=6)
  moved = "class Billing:\n  " + refund.replace("\n", "\n  ")
  after: [(Str, Str)] = [("a", shipping + report), ("b", moved)]
  expect locate([("a", all_three)], line + 6, line + 6, after) == "placed b:{line + 1}"
}

test "a comment on several lines follows a renamed file" {
  expect locate([("a", all_three)], 8, 11, [("b", all_three)]) == "placed b:8-11"
}

test "two equal copies are ambiguous, even if one has the old path" {
  edited = "import os\n" + all_three
  line = each(1..=17)
  expect locate([("a", all_three)], line, line, [("a", edited), ("b", edited)])
    == "ambiguous a:{line + 1} b:{line + 1}"
}

test "two equal copies in one file are ambiguous" {
  expect locate([("a", refund)], 2, 3, [("a", refund + report + refund)])
    == "ambiguous a:2-3 a:13-14"
}

test "two equal copies of edited code are ambiguous" {
  renamed = refund.replace("order", "order2").replace("payment", "payment2")
  expect locate([("a", refund)], 5, 5, [("b", renamed)]) == "changed b:5"
  expect locate([("a", refund)], 5, 5, [("b", renamed), ("c", renamed)]) == "ambiguous b:5 c:5"
}

test "the original beats a copy that has less around it" {
  after: [(Str, Str)] = [("a", "import os\n" + refund), ("b", refund.lines()[1])]
  expect locate([("a", refund)], 2, 2, after) == "placed a:3"
}

test "every line of a deleted function is gone" {
  line = each(7..=12)
  expect locate([("a", all_three)], line, line, [("a", shipping + report)]) == "gone"
}

test "a deleted function's closing brace isn't put on its neighbor's" {
  (first, second, third) = ("{shipping}}\n", "{refund}}\n", "{report}}\n")
  expect locate([("a", first + second + third)], 14, 14, [("a", first + third)]) == "ambiguous a:7"
}

test "a comment that gets a new anchor after each revision survives a move, an edit and a shift" {
  way = each(both_ways)
  moved = "import os\n{refund}"
  edited = moved.replace("note=", "why=")
  shifted = "import os\n{edited}"
  revisions: [(Str, Str, Str)] = [
    ("b", moved, "placed b:6"),
    ("c", edited, "changed c:6"),
    ("c", shifted, "placed c:7"),
  ]

  first = on_line([("a", shop)], 5)
  var anchor = copy first, old_path = "a"
  for (path, content, expected) in revisions {
    index = index_of([("a", report), (path, content)])
    outcome = way.find(index, anchor, old_path, path)
    expect describe(outcome) == expected
    if outcome is :placed(place) | :changed(place) {
      anchor = index.anchor(place.path, place.first_line, place.last_line)
      old_path = place.path
    }
  }

  expect find(way, first, [("a", report), ("c", shifted)], "c") == "changed c:7"
}
