// A comment isn't put on code that it was never about, however well that code now fits its marks.
import /support/ways { Way, both_ways, in_first_format, in_second_format }
import ./helpers {
  find, find_text, index_of, locate, on_line, on_text, refund, report, shipping, shop,
}

test "editing the commented code doesn't hand the comment to its twin" {
  edited = refund.replace("note=reason", "note=why")
  expect locate([("a", refund), ("b", refund)], 5, 5, [("a", edited), ("b", refund)])
    == "ambiguous b:5 a:5"
}

test "when one of two twins is left, it's offered but not chosen" {
  line = each(1..=6)
  expect locate([("a", refund), ("b", refund)], line, line, [("b", refund)]) == "ambiguous b:{line}"
}

test "deleting a function doesn't hand its comment to a similar one" {
  similar = refund.replace("reverse", "void")
  expect locate([("a", refund), ("b", similar)], 5, 5, [("b", similar)]) == "gone"
}

test "a comment still follows its code when a similar function exists" {
  similar = refund.replace("reverse", "void").replace("refund", "cancel")
  after: [(Str, Str)] = [("a", shipping + similar), ("b", report + refund)]
  line = each(1..=6)
  expect locate([("a", refund + shipping + similar)], line, line, after) == "placed b:{line + 5}"
}

test "when one of two equal lines is deleted, the other is offered but not chosen" {
  (code, line) = (each("}\n", "retry()\n"), each(7, 8))
  expect locate([("a", shipping + code + code + refund)], line, line, [
    ("a", shipping + code + refund),
  ]) == "ambiguous a:7"
}

test "a deleted line's comment doesn't go to the similar line that takes its place" {
  depth = "check(parcel.depth, MAX_SIDE, strict=True)\n"
  width = depth.replace("depth", "width")
  expect locate([("a", shipping + depth + width)], 7, 7, [("a", shipping + width)]) == "gone"
}

// Each is like some other, in all its tokens or in most.
const similar_lines: List<Text> = [
  "}\n",
  "},\n",
  "check(parcel.depth, MAX_SIDE, strict=True)\n",
  "check(parcel.width, MAX_SIDE, strict=True)\n",
]

test "no line that's left inherits a comment from lines that were deleted" {
  set_time_limit(120s)
  (above, below) = each((shipping, refund), (shipping, ""), ("", refund))
  lines = List.filled_by(4, _ => similar_lines[each(0..similar_lines.size)])
  before = index_of([("a", above + lines.join("") + below)])
  top = above.count("\n")
  for start in 0..lines.size {
    for end in start + 1..=lines.size {
      after = index_of([("a", above + lines[..start].join("") + lines[end..].join("") + below)])
      anchor = before.anchor("a", top + start + 1, top + end)
      for way in Way.all {
        expect way.find(after, anchor, "a", "a") is :ambiguous(_) | :gone
      }
    }
  }
}

fn deleter(name: Str) -> Text {
  "def delete_{name}(db, {name}_id):\n    db.{name}s.remove({name}_id)\n    db.commit()\n"
}

const user = deleter("user")
const order = deleter("order")
const invoice = deleter("invoice")
const deleters = user + order + invoice

test "a deleted function's comment doesn't go to the equal line of the one above" {
  expect find(each(both_ways), on_line([("a", deleters)], 6), [("a", user + invoice)])
    == "ambiguous a:3 a:6"
}

test "a selection in a deleted line doesn't go to another line" {
  (selected, offered) = each(("payment", 5), ("gateway", 3), ("note=reason", 4))
  after = shop.replace("{shop.lines()[4]}\n", "")
  expect find_text(each(both_ways), on_text(shop, selected, from_line: 5), after)
    == "ambiguous a:{offered}"
}

test "a moved function's comment doesn't stay behind on an equal line" {
  way = each(both_ways)
  expect find(way, on_line([("a", deleters)], 6), [("a", user + invoice + order)])
    == "ambiguous a:3 a:9 a:6"
  expect find(way, on_line([("a", deleters)], 6), [("a", user + invoice), ("b", order)])
    == "ambiguous a:3 a:6 b:3"
}

test "when two functions swap, the comment on one's closing brace isn't put on the other's" {
  opener = "func Open(path string) \{\n  files.Acquire(path, ReadOnly)\n}\n"
  closer = "func Close(handle int) \{\n  pool.Release(handle)\n}\n"
  expect find(each(both_ways), on_line([("a", refund + opener + closer + report)], 12), [
    ("a", refund + closer + opener + report),
  ]) == "ambiguous a:12 a:9"
}

test "repeated code is still found when its neighbors tell it from the rest" {
  way = each(Way.all)
  expect find(way, on_line([("a", deleters)], 6), [("a", "import os\n{deleters}")]) == "placed a:7"
  expect find(way, on_line([("a", deleters)], 5), [("a", user + invoice + order)]) == "placed a:8"
  expect find_text(way, on_text(shop, "payment", from_line: 5), "import os\n{shop}")
    == "placed a:6 payment"
  expect find_text(way, on_text(shop, "note", from_line: 5), shop.replace("note", "why"))
    == "changed a:5 why"
}

test "a repeated line is still placed when it loses a neighbor that's shorter than the way to a copy" {
  before = "{refund}retry()\n{report}pass\nretry()\n{user}"
  expect find(each(both_ways), on_line([("a", before)], 14), [("a", before.replace("pass\n", ""))])
    == "placed a:13"
}

test "an older anchor holds too little to tell a deleted line from the equal one above" {
  anchor = on_line([("a", deleters)], 6)
  saved = each(in_first_format(anchor), in_second_format(anchor))
  expect find(each(both_ways), saved, [("a", user + invoice)]) == "placed a:3"
}
