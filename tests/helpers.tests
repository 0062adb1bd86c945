import codec
import /anchors { Anchor, File, Index, Outcome }

pub const shipping = """
  def shipping_cost(parcel, zone):
      weight = max(parcel.grams, parcel.volume // 5)
      rate = RATES[zone].per_kilo
      if parcel.is_fragile:
          rate += FRAGILE_SURCHARGE
      return round(weight * rate / 1000)

  """

pub const refund = """
  def refund(order, reason):
      payment = ledger.find_payment(order.id)
      if payment is None:
          raise MissingPayment(order.id)
      gateway.reverse(payment.token, note=reason)
      ledger.record_refund(payment, clock.now())

  """

pub const report = """
  def monthly_report(sales, month):
      rows = [sale for sale in sales if sale.month == month]
      total = sum(row.cents for row in rows)
      title = "Sales in %s" % MONTH_NAMES[month]
      return Report(title, rows, total)

  """

pub fn index_of(files: [(Str, Str)]) -> Index {
  Index(files.map(((path, content)) => File { path, content }))
}

pub fn describe(outcome: Outcome) -> Text {
  match outcome {
    :placed(place) => "placed {place}"
    :changed(place) => "changed {place}"
    :ambiguous(places) => "ambiguous {places.map(place => "{place}").join(" ")}"
    :gone => "gone"
  }
}

// Says what becomes of a comment on some lines of the first old file.
pub fn locate(before: [(Str, Str)], first_line: Int, last_line: Int, after: [(Str, Str)]) -> Text {
  describe(index_of(after).locate(index_of(before).anchor(before[0].0, first_line, last_line)))
}

// Says what becomes of such a comment when it's followed to a path.
pub fn follow(before: [(Str, Str)], line: Int, after: [(Str, Str)], new_path: Str = "a") -> Text {
  old_path = before[0].0
  describe(
    index_of(after).follow(index_of(before).anchor(old_path, line, line), old_path, new_path)
  )
}

pub fn read_hex(hex: Str) -> Anchor {
  Anchor.from_bytes(codec.from_hex(hex) else panic("it's hex"))
}
