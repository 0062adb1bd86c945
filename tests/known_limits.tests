// These answers aren't the ones that a reviewer would want, and README.md gives each as a limit. If
// one gets better, change that page too.
import /support/ways { both_ways }
import ./helpers { find, find_text, on_line, refund, report, shop }

test "in a tiny file, a comment survives indenting but not one added line" {
  (way, tiny) = (each(both_ways), "FROM alpine\nRUN make\n")
  anchor = on_line([("a", tiny)], 1)
  expect find(way, anchor, [("a", "  {tiny}")]) == "placed a:1"
  expect find(way, anchor, [("a", "{tiny}USER app\n")]) == "gone"
}

test "an old line that's kept as a code comment keeps the review comment" {
  line = "gateway.reverse(payment.token, note=reason)"
  edited = shop.replace(line, "# {line}\n    {line.replace("note=", "why=")}")
  expect find_text(each(both_ways), on_line([("a", shop)], 5), edited) == "changed a:5 # {line}"
}

fn with_parity_table(is_odd: Bool) -> Text {
  entries = List.filled_by(64, i => "{(u64(i).count_ones() + Int(is_odd)) % 2}")
  "{refund}PARITY = [{entries.join(", ")}]\n{report}"
}

test "an inverted parity table is still placed" {
  anchor = on_line([("a", with_parity_table(is_odd: false))], 7)
  expect find(each(both_ways), anchor, [("a", with_parity_table(is_odd: true))]) == "placed a:7"
}

test "a cut list can lose an untouched line among many equal copies" {
  shops = shop.repeat(14)
  expect find(each(both_ways), on_line([("a", shops)], 126), [("a", "import os\n{shops}")])
    == "ambiguous a:17 a:28 a:39 a:50 a:61 a:72 a:83 a:94 a:105 a:116"
}
