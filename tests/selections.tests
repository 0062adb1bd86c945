// A comment can be on part of a line.
import ./helpers { index_of, refund, shipping }

// Comments on some text of `refund`, and says what that has become in another version.
fn follow_text(selected: Str, after: Str) -> Text {
  start = refund.find_bytes(selected) else panic("the test selects text that's there")
  anchor = index_of([("a", refund)]).anchor_bytes("a", start, start + selected.size)
  match index_of([("a", after)]).locate(anchor) {
    :placed(place) => "placed {after[place.start..place.end]}"
    :changed(place) => "changed {after[place.start..place.end]}"
    :ambiguous(_) => "ambiguous"
    :gone => "gone"
  }
}

test "a selection is widened to whole tokens, and loses its whitespace" {
  expect follow_text("yment.tok", refund) == "placed payment.token"
  expect follow_text(" note=", refund) == "placed note="
}

test "a selection is placed even if the rest of its line changes" {
  expect follow_text("note=reason", shipping + refund.replace("gateway.", ""))
    == "placed note=reason"
}

test "a selection that's edited has changed" {
  expect follow_text("note=reason", refund.replace("=reason", "=str(why)"))
    == "changed note=str(why)"
}

test "a selection that's deleted is gone" {
  expect follow_text(", note=reason", refund.replace(", note=reason", "")) == "gone"
}

test "a selection with no token goes to the next one, or else the last" {
  index = index_of([("a", "one  two  ")])
  for (start, end) in [(3, 5), (5, 5), (6, 6), (9, 10), (10, 10)] {
    expect index.anchor_bytes("a", start, end) == index.anchor_bytes("a", 5, 8)
  }
}

test "a selection that isn't in a file with code is refused" {
  index = index_of([("a", "one"), ("blank", " ")])
  for (start, end) in [(-1, 1), (2, 1), (0, 4)] {
    expect index.anchor_bytes("a", start, end) fails :outside_file
  }

  expect index.anchor_bytes("b", 0, 1) fails :no_such_file
  expect index.anchor_bytes("blank", 0, 1) fails :blank_file
}
