// A line that nobody touched isn't lost or misplaced, however short or common it is.
import ./helpers { find, locate, read_hex, refund, report }

const code = """
  func Refund(order Order, reason string) error \{
    payment, err := ledger.FindPayment(order.ID, order.Currency)
    if err != nil \{
      return err
    }
    err = gateway.Reverse(payment.Token, reason, RefundTimeout)
    if err != nil \{
      return err
    }
    mutex.Unlock()
    ledger.RecordRefund(payment, clock.Now(), order.Clerk)
    mutex.Unlock()
    return notify.Customer(order.Email, RefundTemplate)
  }
  func Report(sales []Sale, month int) Summary \{
    rows := FilterByMonth(sales, month)
    return Summary\{Title: MonthNames[month], Total: SumCents(rows)}
  }
  """

fn locate_line(line: Int, after: Str) -> Text { locate([("a", code)], line, line, [("a", after)]) }

fn with_steps_below(line: Int) -> Text {
  var lines = code.lines().map(each => copy each)
  lines.replace_range(line, line, List.filled_by(20, i => "s{i + 1} = step{i + 1}(order)"))
  lines.join("\n")
}

test "a repeated line is offered when many lines are added above it" {
  expect locate_line(8, with_steps_below(7)) == "ambiguous a:28"
}

test "a brace is offered when many lines are added below it" {
  expect locate_line(14, with_steps_below(14)) == "ambiguous a:14"
}

test "both copies are offered if that file is also copied" {
  edited = with_steps_below(9)
  expect locate([("a", code)], 9, 9, [("a", edited), ("b", edited)]) == "ambiguous a:9 b:9"
}

test "an anchor for line 8 that the first release saved is offered its line too" {
  header = "01814f003900000002000000ba64360dc77e43b68dbc738a"
  marks = "73901de7005daa506ef8fc39cfee04e5af1ee5085144d565f00b0e3ce20cb6915a6de13a7fcde41d"
  expect find(:plain, read_hex(header + marks), [("a", with_steps_below(7))]) == "ambiguous a:28"
}

test "a brace is still offered when an added block ends just like the code above it" {
  block = "if late \{\nclock.tick(now())\n}\n"
  expect locate([("a", "{refund}}\n{report}}\n")], 7, 7, [("a", "{refund}}\n{block}{report}}\n")])
    == "ambiguous a:10 a:7"
}

fn swapped_with_next(line: Int) -> Text {
  var lines = code.lines()
  lines.swap(line - 1, line)
  lines.join("\n")
}

test "a brace that swaps with the line above is offered, and so is its old spot" {
  expect locate_line(5, swapped_with_next(4)) == "ambiguous a:4 a:5"
}

test "a brace that swaps with a long line is offered" {
  expect locate_line(14, swapped_with_next(14)) == "ambiguous a:15"
}

test "an anchor for line 5 that the first release saved follows the swap too" {
  header = "018165002400000001000000ea588856c77e43b68dbc738a"
  marks = "3ca524e100f1ab1f69fd5144d5e504fe70a2ed08fa403662f15daa50ee0c503f056ce182d2b8e61d"
  expect find(:plain, read_hex(header + marks), [("a", swapped_with_next(4))])
    == "ambiguous a:4 a:5"
}

test "a swapped line that wins the vote is placed" {
  expect locate_line(11, swapped_with_next(11)) == "placed a:12"
}

fn with_line_replaced(line: Int, others: [Str]) -> Text {
  lines = code.lines()
  (lines[..line - 1] + others + lines[line..]).join("\n")
}

test "a line that's replaced or deleted isn't taken for a swap" {
  expect locate_line(8, with_line_replaced(8, ["panic(Broken)"])) == "changed a:8"
  expect locate_line(6, with_line_replaced(6, [])) == "gone"
}
