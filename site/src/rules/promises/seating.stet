part of seating

// What a suggestion promises. Each function follows one on a copy of the shop, as the page
// would, and is proved to find the promise kept. The page never calls them.
import ../early { is_early_for, is_no_worse }
import ../forecast { as_penciled, slot_of }
import ../shop { has_gone_to }

// Seating whoever is suggested in their turn, a walk-in or an appointment, leaves every slot just
// as it was. So a later walk-in who's suggested first delays nobody.
pub fn suggestion_delays_nobody(shop: Shop, place: Size, now: Minute) -> ProofOnly<Bool> {
  require place < shop.cards.size
  claim succeeds and result

  card = shop.cards[place]
  slots = forecast(shop, now)
  barber = suggested_barber(shop, card, slots, now) else return proof_only(true)
  position = slots.find_where(slot => slot.job == :cut(card.id)) else return proof_only(false)
  before = settle(shop, now)
  var after = copy shop
  seat(edit after, card.id, barber, now)
  again = forecast(after, now)
  (stayed, settled) = (as_penciled(after, now), settle(after, now))
  proof if has_gone_to(:in_chair(barber, now), before.shop, after, place) {
    seating_moves_nobody(shop, before, after, place, position, stayed, settled, now)
  }

  proof_only(every slot in slots { again.has(slot) })
}

// So does starting the break that a chair suggests.
pub fn starting_a_break_delays_nobody(shop: Shop, barber: Int, now: Minute) -> ProofOnly<Bool> {
  claim succeeds and result

  slots = forecast(shop, now)
  :break_due(id) = chair_of(shop, barber, slots, now) else return proof_only(true)
  own = slots.first_where(slot => slot.job == :rest(id)) else return proof_only(false)
  before = settle(shop, now)
  proof due_break_is_waiting(shop, before, own, barber, now)
  var after = copy shop
  start_break(edit after, id, now)
  again = forecast(after, now)
  (stayed, settled) = (as_penciled(after, now), settle(after, now))
  proof if has_begun(before.shop, after, id, barber, now) {
    break_moves_nobody(shop, before, after, own, stayed, settled, now)
  }

  proof_only(every slot in slots { again.has(slot) })
}

// Whoever is suggested early is in the shop, and is planned with that barber. Seating them makes no
// customer or break later, costs nobody their slot, and keeps no barber later.
pub fn early_start_costs_nothing(shop: Shop, barber: Int, now: Minute) -> ProofOnly<Bool> {
  claim succeeds and result

  slots = forecast(shop, now)
  :early(card, _) = chair_of(shop, barber, slots, now) else return proof_only(true)
  var after = copy shop
  seat(edit after, card.id, barber, now)
  proof_only(is_early_for(card, barber, slots, now) and is_no_worse(shop, after, now))
}

// Whoever is in the shop, and is planned for this minute, is suggested for their barber, and is the
// one whom that chair shows.
pub fn whoever_is_due_is_suggested(shop: Shop, place: Size, now: Minute) -> ProofOnly<Bool> {
  require place < shop.cards.size and shop.cards[place].stage is :waiting
  claim succeeds and result

  card = shop.cards[place]
  slots = forecast(shop, now)
  slot = slot_of(slots, card.id) else return proof_only(true)
  if slot.start != now { return proof_only(true) }
  proof planned_barber_is_free(settle(shop, now).shop, place, now, slots, slot)
  proof no_two_start_together(settle(shop, now).shop, slots, now)
  suggestion = suggested_barber(shop, card, slots, now)
  chair = chair_of(shop, slot.barber, slots, now)
  proof_only(suggestion == slot.barber and chair is :ready_for(shown) and shown.id == card.id)
}
