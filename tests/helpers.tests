// Sample code, and short ways to make an anchor and to say what becomes of it.
import codec
import /anchors { Anchor, File, Index }
import /support/ways { Way, describe }

pub const shipping = """
  def shipping_cost(parcel, zone):
      weight = max(parcel.grams, parcel.volume // 5)
      rate = RATES[zone].per_kilo
      if parcel.is_fragile:
          rate += FRAGILE_SURCHARGE
      return round(weight * rate / 1000)

  """

pub const refund = """
  def refund(order, reason):
      payment = ledger.find_payment(order.id)
      if payment is None:
          raise MissingPayment(order.id)
      gateway.reverse(payment.token, note=reason)
      ledger.record_refund(payment, clock.now())

  """

pub const report = """
  def monthly_report(sales, month):
      rows = [sale for sale in sales if sale.month == month]
      total = sum(row.cents for row in rows)
      title = "Sales in %s" % MONTH_NAMES[month]
      return Report(title, rows, total)

  """

pub const shop = refund + report
pub const all_three = shipping + shop

// Takes each file's path and content.
pub fn index_of(files: [(Str, Str)]) -> Index {
  Index(files.map(((path, content)) => File { path, content }))
}

// Makes an anchor for a line of the file `a`.
pub fn on_line(files: [(Str, Str)], line: Int) -> Anchor { index_of(files).anchor("a", line, line) }

// Makes one for the first such text from a line on, when `a` is the only file.
pub fn on_text(content: Str, selected: Str, from_line: Int = 1) -> Anchor {
  top = content.lines()[..from_line - 1].sum(above => above.size + 1)
  start =
    top + (content[top..].find_bytes(selected) else panic("the test selects text that's there"))
  index_of([("a", content)]).anchor_bytes("a", start, start + selected.size)
}

pub fn read_hex(hex: Str) -> Anchor {
  Anchor.from_bytes(codec.from_hex(hex) else panic("it's hex"))
}

// Says what becomes of an anchor that was made in the file `a`.
pub fn find(way: Way, anchor: Anchor, after: [(Str, Str)], new_path: Str = "a") -> Text {
  describe(way.find(index_of(after), anchor, "a", new_path))
}

// Says that when `a` is the only file, and adds the text that's picked.
pub fn find_text(way: Way, anchor: Anchor, after: Str) -> Text {
  outcome = way.find(index_of([("a", after)]), anchor, "a", "a")
  if outcome is :placed(place) | :changed(place) {
    "{describe(outcome)} {after[place.start..place.end]}"
  } else {
    describe(outcome)
  }
}

// Says what the plain way gives for a comment on some lines of the first old file.
pub fn locate(before: [(Str, Str)], first_line: Int, last_line: Int, after: [(Str, Str)]) -> Text {
  find(:plain, index_of(before).anchor(before[0].0, first_line, last_line), after)
}

// Says what following gives for a comment on a line of `a`.
pub fn follow(before: [(Str, Str)], line: Int, after: [(Str, Str)], new_path: Str = "a") -> Text {
  find(:following, on_line(before, line), after, new_path)
}
