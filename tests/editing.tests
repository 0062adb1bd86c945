// A comment stays on code that's edited, and says that the code changed.
import ./helpers { all_three, locate, refund, report, shipping }

// Says what becomes of a comment when some text in its file is replaced.
fn after_edit(first_line: Int, last_line: Int, from: Str, to: Str) -> Text {
  expect all_three.contains(from)
  locate([("a", all_three)], first_line, last_line, [("a", all_three.replace(from, to))])
}

test "an edit to the commented line is a change" {
  expect after_edit(11, 11, "note=reason", each("note=why", "reason", "note=reason, retries=3"))
    == "changed a:11"
}

test "a line that only gains tokens at one end has changed" {
  expect after_edit(3, 3, "per_kilo", "per_kilo * 2") == "changed a:3"
  expect after_edit(3, 3, "rate = RATES", "base = rate = RATES") == "changed a:3"
}

test "any line that's rewritten has changed, even the first or the last" {
  line = each(1..=17)
  expect after_edit(line, line, all_three.lines()[line - 1], "pass") == "changed a:{line}"
}

test "any line that's deleted is gone" {
  line = each(1..=17)
  expect after_edit(line, line, "{all_three.lines()[line - 1]}\n", "") == "gone"
}

test "a range grows and shrinks with its code" {
  expect after_edit(8, 11, "is None:\n", "is None:\nlog.warn(order)\n") == "changed a:8-12"
  expect after_edit(8, 11, "        raise MissingPayment(order.id)\n", "") == "changed a:8-10"
}

test "edits to both neighbors leave a line placed" {
  edited = all_three
    .replace("parcel.volume // 5", "0")
    .replace("if parcel.is_fragile:", "log(zone)\nif fragile:")
  expect locate([("a", all_three)], 3, 3, [("a", edited)]) == "placed a:3"
}

test "a comment follows a line that swaps with its neighbor" {
  (upper, lower) = (all_three.lines()[13], all_three.lines()[14])
  expect after_edit(14, 14, "{upper}\n{lower}", "{lower}\n{upper}") == "placed a:15"
}

test "code that's moved and edited at once is found" {
  after: [(Str, Str)] = [
    ("a", shipping + report),
    ("b", refund.replace("MissingPayment", "NotPaid")),
  ]
  expect locate([("a", all_three)], 8, 11, after) == "changed b:2-5"
}

test "a repeated line is told from its copies by its neighbors" {
  before = "{shipping}retry()\nretry()\nretry()\n{refund}"
  line = each(7..=9)
  expect locate([("a", before)], line, line, [("a", "import os\n{before}")])
    == "placed a:{line + 1}"
}

test "a line that's doubled in place is ambiguous" {
  line = "{all_three.lines()[10]}\n"
  outcome = after_edit(11, 11, line, line + line)
  expect outcome == "ambiguous a:11 a:12" or outcome == "ambiguous a:12 a:11"
}

test "a deleted bracket isn't taken for the one that ends the line above" {
  expect locate([("a", "{refund})\n{report}")], 7, 7, [("a", refund + report)]) == "gone"
}

test "a bracket stays placed when lines are added on both sides of it" {
  after = "{refund}log(1)\n)\nlog(2)\n{report}"
  expect locate([("a", "{refund})\n{report}")], 7, 7, [("a", after)]) == "placed a:8"
}

test "a rewritten brace is ambiguous with the brace next to it, since they could have swapped" {
  edited = each("}\npass\n", "pass\n}\n")
  line = if edited.starts_with("pass") { 7 } else { 8 }
  outcome = locate([("a", "{refund}}\n}\n{report}")], line, line, [("a", refund + edited + report)])
  expect outcome == if line == 7 { "ambiguous a:8 a:7" } else { "ambiguous a:7 a:8" }
}

// These lines repeat so much that the marks point a few tokens away from the commented one.
test "a line with the very same tokens isn't said to have changed" {
  (steps, opens) = ("step()\n}\n".repeat(2), "f, err := open(path)\n".repeat(2))
  before = "{steps}{opens}}\n}\n{opens}"
  after = "{steps}{opens}return f, nil\n}\n}\n{opens}"
  expect locate([("a", before)], 5, 5, [("a", after)]) == "placed a:5"
}

test "code that moves a few lines is found, though its old neighbors close the gap" {
  edited = refund.replace("MissingPayment", "NotPaid")
  (before, after) = (shipping + refund + report, shipping + report)
  expect locate([("a", before)], 7, 12, [("a", after + refund)]) == "placed a:12-17"

  // Its start is estimated from the marks above it, so the range includes the code that it passed.
  expect locate([("a", before)], 7, 12, [("a", after + edited)]) == "changed a:7-17"
}

test "a row stays placed when the row beside it is deleted, though they're the same size" {
  rows = ["depth", "width", "height"].map(side => "check(parcel.{side}, MAX_{side})\n")
  before = shipping + rows.join("") + refund
  expect locate([("a", before)], 8, 8, [("a", before.replace(rows[0], ""))]) == "placed a:7"
  expect locate([("a", before)], 8, 8, [("a", before.replace(rows[2], ""))]) == "placed a:8"
}
