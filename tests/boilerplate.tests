// Code that's everywhere can't place a comment.
import /anchors { File, Index }
import /support/ways { describe }
import ./helpers { index_of, refund, shipping }

const notice = "# Copyright 2027 The Harbor Authors. All rights reserved.\n"

// Indexes some numbered files that have the same content, and one other.
fn many(count: Int, content: Str, other: Str) -> Index {
  paths = List.filled_by(count, i => i.zero_pad(3))
  Index(paths.map(path => File { path, content }) + [File { path: "other", content: other }])
}

test "any number of equal copies is ambiguous, and ten of the first 64 are listed" {
  (count, line) = (each(2, 3, 5, 17, 64, 65, 200), each(1, 4, 6))
  anchor = index_of([("a", refund)]).anchor("a", line, line)
  index = many(count, refund, shipping)
  expect index.locate_in_full(anchor) is :ambiguous(places)
    and places.size == min(count, 64)
    and places.all(place => place.first_line == line)
    and index.locate(anchor) == :ambiguous(places.first_items(10))
}

test "any number of equal copies of edited code is ambiguous too" {
  count = each(2, 3, 5, 17, 64, 65, 200)
  anchor = index_of([("a", refund)]).anchor("a", 5, 5)
  renamed = refund.replace("order", "order2").replace("payment", "payment2")
  index = many(count, renamed, shipping)
  expect index.locate_in_full(anchor) is :ambiguous(places)
    and places.size == min(count, 64)
    and places.all(place => place.first_line == 5)
    and index.locate(anchor) == :ambiguous(places.first_items(10))
}

test "a notice that's in every file follows the code below it" {
  anchor = many(100, notice, notice + refund).anchor("other", 1, 1)
  expect describe(many(100, notice, "\n{notice}{refund}pass").locate(anchor)) == "placed other:2"
}

test "a notice isn't moved to another file when its own is deleted" {
  anchor = many(100, notice, notice + refund).anchor("other", 1, 1)
  expect describe(many(each(1, 100), notice, shipping).locate(anchor)) == "gone"
}

test "code that was boilerplate isn't placed at the last copy that's left" {
  anchor = many(100, refund, "").anchor("050", 2, 2)
  expect describe(many(1, refund, "").locate(anchor)) == "ambiguous 000:2"
}

test "a notice isn't moved to an unrelated file that has the same import" {
  header = notice + "from decimal import Decimal\n"
  anchor = many(100, notice, header + refund).anchor("other", 1, 1)
  expect describe(many(100, notice, header + shipping).locate(anchor)) == "ambiguous other:1"
}
