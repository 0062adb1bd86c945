// A reviewer leaves four comments. The author then rearranges the code, and each comment is looked
// for in the new revision.
import anchors { Anchor, File, Index, Outcome }

const old_shop = """
  def shipping_cost(parcel, zone):
      weight = max(parcel.grams, parcel.volume // 5)
      print("debug", weight, zone)
      return round(weight * RATES[zone] / 1000)

  def refund(order, reason):
      payment = ledger.find_payment(order.id)
      gateway.reverse(payment.token, note=reason)
      ledger.record_refund(payment, clock.now())

  def greeting(customer):
      name = customer.nickname or customer.first_name
      return "Dear %s," % name.title()
  """

const new_shop = """
  def shipping_cost(parcel, zone):
      weight = max(parcel.grams, parcel.volume // VOLUME_FACTOR)
      return round(weight * RATES[zone] / 1000)
  """

const new_billing = """
  class Billing:
      def refund(self, order, reason):
          payment = ledger.find_payment(order.id)
          gateway.reverse(payment.token, note=reason)
          ledger.record_refund(payment, clock.now())
  """

const new_greeting = """
  def greeting(customer):
      name = customer.nickname or customer.first_name
      return "Dear %s," % name.title()
  """

// This is what a review tool would keep in its database.
data Comment { text: Text, anchor: List<u8> }

fn describe(outcome: Outcome) -> Text {
  match outcome {
    :placed(place) => "placed at {place}"
    :changed(place) => "changed, at {place}"
    :ambiguous(places) => "ambiguous: {places.map(place => place.text()).join(" or ")}"
    :gone => "gone"
  }
}

fn main() {
  reviewed = Index([File { path: "shop.py", content: old_shop }])
  remarks = [
    (2, "Name this number."),
    (3, "Remove this."),
    (8, "Can this time out?"),
    (12, "Is it ever empty?"),
  ]
  comments = remarks.map(((line, text)) => Comment {
    text,
    anchor: reviewed.anchor("shop.py", line, line).to_bytes(),
  })

  revised = Index([
    File { path: "shop.py", content: new_shop },
    File { path: "billing.py", content: new_billing },
    File { path: "email.py", content: new_greeting },
    File { path: "letters.py", content: new_greeting },
  ])

  for comment in comments {
    outcome = revised.locate(Anchor.from_bytes(comment.anchor))
    Console.print("{comment.text.pad_end(20)}{describe(outcome)}")
  }
}
