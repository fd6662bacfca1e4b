// Taking an order, for a new card or a changed one. An appointment has to fit the diary.
import ./advice { delays }
import ./card { Order }
import ./forecast { forecast, slot_of }
import ./planner { Minute, Slot }
import ./shop { Refusal, Shop }

// Why an appointment doesn't fit: it couldn't start on time, or would hold up the one with this id.
pub type Clash = not_free_until(Minute) | holds_up(id: Int)

// The shop as it would be with an order, and where that would be planned.
pub data Trial { shop: Shop, id: Int, slot: Slot?, clash: Clash? }

// `editing` is the id of the card whose order this replaces, or none for a new card.
pub fn try_order(shop: Shop, editing: Int?, order: Order, now: Minute) -> Trial {
  var after = copy shop
  id = editing else after.add(order, now)
  if editing is not none { after.amend(id, order, now) }
  slot = slot_of(forecast(after, now), id)
  clash = if is_new_booking(shop, id, order, now) {
    find_clash(shop, after, order, slot, now)
  } else {
    none
  }

  Trial { shop: after, id, slot, clash }
}

// A new name books nothing, and nor does a change to an appointment that's already overdue.
fn is_new_booking(shop: Shop, id: Int, order: Order, now: Minute) -> Bool {
  is_same = shop.card(id) is some(card) and Order { ..card.order, name: order.name } == order
  order.appointment is some(at) and at >= now and not is_same
}

fn find_clash(before: Shop, after: Shop, order: Order, slot: Slot?, now: Minute) -> Clash? {
  own = try slot
  if own.start > (try order.appointment) { return :not_free_until(own.start) }
  held_up = try delays(before, after, now).first_where(delay => {
    own.job != :cut(delay.id) and after.card(delay.id)?.order.appointment is not none
  })

  :holds_up(held_up.id)
}

pub fn take_order(edit shop: Shop, editing: Int?, order: Order, now: Minute) -> ignorable Int {
  trial = try_order(shop, editing, order, now)
  if trial.clash is not none { fail Refusal.double_booked }
  shop = trial.shop
  trial.id
}
