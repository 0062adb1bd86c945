// A comment can be on part of a line.
import /support/ways { both_ways }
import ./helpers { find_text, index_of, on_text, refund, shipping, shop }

test "a selection is widened to whole tokens, and loses its whitespace" {
  expect find_text(:plain, on_text(refund, "yment.tok"), refund) == "placed a:5 payment.token"
  expect find_text(:plain, on_text(refund, " note="), refund) == "placed a:5 note="
}

test "a selection is placed even if the rest of its line changes" {
  expect find_text(
    :plain,
    on_text(refund, "note=reason"),
    shipping + refund.replace("gateway.", ""),
  ) == "placed a:11 note=reason"
}

test "a selection that's edited has changed" {
  expect find_text(:plain, on_text(refund, "note=reason"), refund.replace("=reason", "=str(why)"))
    == "changed a:5 note=str(why)"
}

test "a selection that's deleted is gone" {
  expect find_text(:plain, on_text(refund, ", note=reason"), refund.replace(", note=reason", ""))
    == "gone"
}

test "a selection with no token goes to the next one, or else the last" {
  index = index_of([("a", "one  two  ")])
  for (start, end) in [(3, 5), (5, 5), (6, 6), (9, 10), (10, 10)] {
    expect index.anchor_bytes("a", start, end) == index.anchor_bytes("a", 5, 8)
  }
}

test "a selection that isn't in a file with code is refused" {
  index = index_of([("a", "one"), ("blank", " ")])
  for (start, end) in [(-1, 1), (2, 1), (0, 4)] {
    expect index.anchor_bytes("a", start, end) fails :outside_file
  }

  expect index.anchor_bytes("b", 0, 1) fails :no_such_file
  expect index.anchor_bytes("blank", 0, 1) fails :blank_file
}

test "a selection may cross lines" {
  (way, selected) = (each(both_ways), "note=reason)\n    ledger")
  anchor = on_text(shop, selected)
  expect find_text(way, anchor, "import os\n{shop}") == "placed a:6-7 {selected}"

  with_audit = "note=reason)\naudit(order)\n    ledger"
  expect find_text(way, anchor, shop.replace(selected, with_audit)) == "changed a:5-7 {with_audit}"
}
