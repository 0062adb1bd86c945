// A comment isn't put on code that it was never about, however well that code now fits its marks.
import /support/ways { Way, both_ways, in_first_format, in_second_format }
import ./helpers { describe, index_of, refund, report }

const shop = refund + report

fn deleter(name: Str) -> Text {
  "def delete_{name}(db, {name}_id):\n    db.{name}s.remove({name}_id)\n    db.commit()\n"
}

const user = deleter("user")
const order = deleter("order")
const invoice = deleter("invoice")

// Says what becomes of a comment on a line of the old file `a`.
fn find(way: Way, before: Str, line: Int, after: [(Str, Str)]) -> Text {
  describe(way.find(index_of(after), index_of([("a", before)]).anchor("a", line, line), "a", "a"))
}

// Says what becomes of a comment on the first such text from a line on, and what text is picked.
fn find_text(way: Way, before: Str, line: Int, selected: Str, after: Str) -> Text {
  top = before.lines()[..line - 1].sum(above => above.size + 1)
  start =
    top + (before[top..].find_bytes(selected) else panic("the test selects text that's there"))
  anchor = index_of([("a", before)]).anchor_bytes("a", start, start + selected.size)
  outcome = way.find(index_of([("a", after)]), anchor, "a", "a")
  if outcome is :placed(place) | :changed(place) {
    "{describe(outcome)} {after[place.start..place.end]}"
  } else {
    describe(outcome)
  }
}

test "a deleted function's comment doesn't go to the equal line of the one above" {
  expect find(each(both_ways), user + order + invoice, 6, [("a", user + invoice)])
    == "ambiguous a:3 a:6"
}

test "a selection in a deleted line doesn't go to another line" {
  (selected, offered) = each(("payment", 5), ("gateway", 3), ("note=reason", 4))
  after = shop.replace("{shop.lines()[4]}\n", "")
  expect find_text(each(both_ways), shop, 5, selected, after) == "ambiguous a:{offered}"
}

test "a moved function's comment doesn't stay behind on an equal line" {
  (way, deleters) = (each(both_ways), user + order + invoice)
  expect find(way, deleters, 6, [("a", user + invoice + order)]) == "ambiguous a:3 a:9 a:6"
  expect find(way, deleters, 6, [("a", user + invoice), ("b", order)]) == "ambiguous a:3 a:6 b:3"
}

test "when two functions swap, the comment on one's closing brace isn't put on the other's" {
  opener = "func Open(path string) \{\n  files.Acquire(path, ReadOnly)\n}\n"
  closer = "func Close(handle int) \{\n  pool.Release(handle)\n}\n"
  expect find(each(both_ways), refund + opener + closer + report, 12, [
    ("a", refund + closer + opener + report),
  ]) == "ambiguous a:12 a:9"
}

test "repeated code is still found when its neighbors tell it from the rest" {
  (way, deleters) = (each(Way.all), user + order + invoice)
  expect find(way, deleters, 6, [("a", "import os\n{deleters}")]) == "placed a:7"
  expect find(way, deleters, 5, [("a", user + invoice + order)]) == "placed a:8"
  expect find_text(way, shop, 5, "payment", "import os\n{shop}") == "placed a:6 payment"
  expect find_text(way, shop, 5, "note", shop.replace("note", "why")) == "changed a:5 why"
}

test "a repeated line is still placed when it loses a neighbor that's shorter than the way to a copy" {
  before = "{refund}retry()\n{report}pass\nretry()\n{user}"
  expect find(each(both_ways), before, 14, [("a", before.replace("pass\n", ""))]) == "placed a:13"
}

test "an older anchor holds too little to tell a deleted line from the equal one above" {
  anchor = index_of([("a", user + order + invoice)]).anchor("a", 6, 6)
  saved = each(in_first_format(anchor), in_second_format(anchor))
  expect describe(each(both_ways).find(index_of([("a", user + invoice)]), saved, "a", "a"))
    == "placed a:3"
}
