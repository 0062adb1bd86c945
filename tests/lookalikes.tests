// A comment doesn't jump to similar code that was there all along.
import /support/ways { Way }
import ./helpers { index_of, locate, refund, report, shipping }

test "editing the commented code doesn't hand the comment to its twin" {
  edited = refund.replace("note=reason", "note=why")
  expect locate([("a", refund), ("b", refund)], 5, 5, [("a", edited), ("b", refund)])
    == "ambiguous b:5 a:5"
}

test "when one of two twins is left, it's offered but not chosen" {
  line = each(1..=6)
  expect locate([("a", refund), ("b", refund)], line, line, [("b", refund)]) == "ambiguous b:{line}"
}

test "deleting a function doesn't hand its comment to a similar one" {
  similar = refund.replace("reverse", "void")
  expect locate([("a", refund), ("b", similar)], 5, 5, [("b", similar)]) == "gone"
}

test "a comment still follows its code when a similar function exists" {
  similar = refund.replace("reverse", "void").replace("refund", "cancel")
  after: [(Str, Str)] = [("a", shipping + similar), ("b", report + refund)]
  line = each(1..=6)
  expect locate([("a", refund + shipping + similar)], line, line, after) == "placed b:{line + 5}"
}

test "when one of two equal lines is deleted, the other is offered but not chosen" {
  (code, line) = (each("}\n", "retry()\n"), each(7, 8))
  expect locate([("a", shipping + code + code + refund)], line, line, [
    ("a", shipping + code + refund),
  ]) == "ambiguous a:7"
}

test "a deleted line's comment doesn't go to the similar line that takes its place" {
  depth = "check(parcel.depth, MAX_SIDE, strict=True)\n"
  width = depth.replace("depth", "width")
  expect locate([("a", shipping + depth + width)], 7, 7, [("a", shipping + width)]) == "gone"
}

// Each is like some other, in all its tokens or in most.
const similar_lines: List<Text> = [
  "}\n",
  "},\n",
  "check(parcel.depth, MAX_SIDE, strict=True)\n",
  "check(parcel.width, MAX_SIDE, strict=True)\n",
]

test "no line that's left inherits a comment from lines that were deleted" {
  set_time_limit(120s)
  (above, below) = each((shipping, refund), (shipping, ""), ("", refund))
  lines = List.filled_by(4, _ => similar_lines[each(0..similar_lines.size)])
  before = index_of([("a", above + lines.join("") + below)])
  top = above.count("\n")
  for start in 0..lines.size {
    for end in start + 1..=lines.size {
      after = index_of([("a", above + lines[..start].join("") + lines[end..].join("") + below)])
      anchor = before.anchor("a", top + start + 1, top + end)
      for way in Way.all {
        expect way.find(after, anchor, "a", "a") is :ambiguous(_) | :gone
      }
    }
  }
}
