// Taking an order, for a new card or a changed one. An appointment has to fit the diary.
import ./card { Card, Order }
import ./forecast { forecast, slot_of }
import ./planner { Minute, Slot }
import ./shop { Refusal, Shop }

part room

// Why an appointment doesn't fit: it couldn't start on time, or would hold up the one with this id.
pub type Clash = not_free_until(Minute) | holds_up(id: Int)

// The shop as it would be with an order, and where that would be planned.
pub data Trial { shop: Shop, id: Int, slot: Slot?, clash: Clash? }

// `editing` is the id of the card whose order this replaces, or none for a new card.
pub fn try_order(shop: Shop, editing: Int?, order: Order, now: Minute) -> Trial {
  var after = copy shop
  id = editing else after.add(order, now)
  if editing is not none { after.amend(id, order, now) }
  earlier = shop.card(id).map(card => Order { ..card.order, name: order.name })
  at = booked_time(earlier, order, now)
    else return Trial { shop: after, id, slot: slot_of(forecast(after, now), id), clash: none }

  before = forecast(shop, now)
  make_room(edit after, Booking { id, order, at }, before, now)
  slots = forecast(after, now)

  // Someone who's running late, and only gives up their barber, just has to be no later for it.
  is_giving_up_barber = earlier is some(it) and order == Order { ..it, wanted: none }
  due = if is_giving_up_barber and slot_of(before, id) is some(was) { was.start } else { at }
  clash = find_clash(after, id, due, before, slots)
  Trial { shop: after, id, slot: slot_of(slots, id), clash }
}

// The time that an order books. A new name books nothing, and nor does a change to an appointment
// that's already overdue.
fn booked_time(earlier: Order?, order: Order, now: Minute) -> Minute? {
  at = try order.appointment
  if at >= now and earlier != order { at } else { none }
}

// Where another appointment was planned before a booking, and where it is with it.
data Shift { id: Int, was: Slot, slot: Slot }

fn other_appointments(shop: Shop, id: Int) -> List<Card> {
  shop.cards.filter(
    card => card.id != id and card.is_pending() and card.order.appointment is not none
  )
}

fn shifts(shop: Shop, id: Int, before: [Slot], after: [Slot]) -> List<Shift> {
  other_appointments(shop, id).filter_map(card => {
    Shift { id: card.id, was: try slot_of(before, card.id), slot: try slot_of(after, card.id) }
  })
}

// `before` and `after` are the forecasts without the booking and with it.
fn find_clash(shop: Shop, id: Int, due: Minute, before: [Slot], after: [Slot]) -> Clash? {
  claim if result is none { none_is_later(shop.cards, id, before, after) }

  if slot_of(after, id) is some(own) and own.start > due { return :not_free_until(own.start) }
  held_up = try shifts(shop, id, before, after).first_where(it => it.slot.start > it.was.start)
  :holds_up(held_up.id)
}

pub fn take_order(edit shop: Shop, editing: Int?, order: Order, now: Minute) -> ignorable Int {
  // Nobody else's order changes, so whoever asked for a barber still has them.
  claim every at, card in (old shop).cards {
    card.id == editing or shop.cards.get(at)?.order == card.order
  }

  // A booking makes no other appointment later.
  claim if succeeds and is_booking(old shop, editing, order, now) {
    none_is_later((old shop).cards, editing, forecast(old shop, now), forecast(shop, now))
  }

  trial = try_order(shop, editing, order, now)
  if trial.clash is not none { fail Refusal.double_booked }
  shop = trial.shop
  trial.id
}

// Whether an order is for a time that's still to come, and changes more than a name.
spec fn is_booking(shop: Shop, editing: Int?, order: Order, now: Minute) -> Bool {
  order.appointment is some(at) and at >= now and every card in shop.cards {
    card.id != editing or Order { ..card.order, name: order.name } != order
  }
}

// Whether every appointment to come, but the one with this id, starts no later in `after`.
spec fn none_is_later(cards: [Card], except: Int?, before: [Slot], after: [Slot]) -> Bool {
  every card in cards {
    if card.id != except
        and card.is_pending()
        and card.order.appointment is not none
        and slot_of(before, card.id) is some(was)
        and slot_of(after, card.id) is some(slot) {
      slot.start <= was.start
    }
  }
}
