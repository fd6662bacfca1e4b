// What the board tells the shop, from the forecast: whom to seat, and what a choice would change.
import ./card { Card, Order }
import ./forecast { forecast, request_for, slot_of }
import ./planner { Minute, Slot, best_slot }
import ./shop { Shop }

// Someone who would sit down later because of a change.
pub data Delay { key id: Int, minutes: Int }

pub fn is_free(shop: Shop, barber: Int, now: Minute) -> Bool {
  shop.customer_of(barber) is none and shop.running_break(barber, now) is none
}

// The barber whom this customer should sit down with now. That's only ever what the forecast has
// planned for this minute, so a later walk-in comes first only in a gap that was left over.
pub fn suggested_barber(shop: Shop, card: Card, slots: [Slot], now: Minute) -> Int? {
  slot = try slot_of(slots, card.id)
  if card.stage is :waiting and slot.start == now and is_free(shop, slot.barber, now) {
    slot.barber
  } else {
    none
  }
}

// The walk-ins who are ahead of this one in the line, and are planned to sit down after them.
pub fn passed_by(shop: Shop, card: Card, slots: [Slot]) -> List<Card> {
  if card.order.appointment is not none { return [] }
  own = slot_of(slots, card.id) else return []
  place = shop.cards.find_where(other => other.id == card.id) else return []
  shop.cards[..place].filter(other => {
    other.order.appointment is none
      and slot_of(slots, other.id) is some(slot)
      and slot.start > own.start
  })
}

// The slot that a customer would get by accepting anyone, if it's sooner than the one they have.
pub fn sooner_with_anyone(shop: Shop, card: Card, slots: [Slot], now: Minute) -> Slot? {
  if not card.is_pending() or card.order.wanted is none { return none }
  place = try slots.find_where(slot => slot.job == :cut(card.id))
  flexible = Card { ..card, order: Order { ..card.order, wanted: none } }
  offer = try best_slot(request_for(flexible, shop.team, now), slots[..place])
  if offer.start < slots[place].start { offer } else { none }
}

pub fn take_anyone(edit shop: Shop, card: Card, now: Minute) {
  shop.amend(card.id, Order { ..card.order, wanted: none }, now)
}

// Whom it would delay, if a customer who has an offer from `sooner_with_anyone` took it.
pub fn cost_of_offer(shop: Shop, card: Card, now: Minute) -> List<Delay> {
  var after = copy shop
  take_anyone(edit after, card, now) catch _ { panic("an offer can always be taken") }
  delays(shop, after, now)
}

// The slot that a walk-in would get by joining the end of the line now.
pub fn quote(shop: Shop, service: Int, wanted: Int?, slots: [Slot], now: Minute) -> Slot? {
  newcomer = Card {
    id: 0,
    order: Order { name: "Next", service, wanted },
    stage: :waiting,
    added: now,
  }

  best_slot(request_for(newcomer, shop.team, now), slots)
}

// Notes the time that the board is giving each new walk-in, to compare with what happens.
pub fn record_quotes(edit shop: Shop, now: Minute) {
  slots = forecast(shop, now)
  for card in shop.cards.filter(it => it.is_pending() and it.order.appointment is none) {
    if card.quoted is none and slot_of(slots, card.id) is some(slot) {
      shop.set_quote(card.id, slot.start)
    }
  }
}

// Everyone who's yet to sit down in `after`, and would do so later than in `before`.
pub fn delays(before: Shop, after: Shop, now: Minute) -> List<Delay> {
  (old_slots, new_slots) = (forecast(before, now), forecast(after, now))
  after.cards.filter(card => card.is_pending()).filter_map(card => {
    minutes = (try slot_of(new_slots, card.id)).start - (try slot_of(old_slots, card.id)).start
    if minutes > 0 { Delay { id: card.id, minutes } } else { none }
  })
}

// When to be back for a slot. It's rounded down to five minutes, which is easier to remember.
pub fn time_to_be_back(slot: Slot, now: Minute) -> Minute {
  claim if slot.start >= now { now <= result <= slot.start and result > slot.start - 5 }

  max(now, slot.start - slot.start.floor_mod(5))
}
