// These answers aren't the ones that a reviewer would want, and README.md gives each as a limit. If
// one gets better, change that page too.
import /support/ways { both_ways }
import ./helpers { find, find_text, on_line, shop }

test "in a tiny file, a comment survives indenting but not one added line" {
  (way, tiny) = (each(both_ways), "FROM alpine\nRUN make\n")
  anchor = on_line([("a", tiny)], 1)
  expect find(way, anchor, [("a", "  {tiny}")]) == "placed a:1"
  expect find(way, anchor, [("a", "{tiny}USER app\n")]) == "gone"
}

test "an old line that's kept as a code comment keeps the review comment" {
  line = "gateway.reverse(payment.token, note=reason)"
  edited = shop.replace(line, "# {line}\n    {line.replace("note=", "why=")}")
  expect find_text(each(both_ways), on_line([("a", shop)], 5), edited) == "changed a:5 # {line}"
}
