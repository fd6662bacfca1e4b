// Taking an order, for a new card or a changed one. An appointment has to fit the diary, and a new
// customer has to be within hours.
import ./card { Card, Order }
import ./forecast { as_penciled, card_is_due, forecast, slot_of }
import ./late { Settled, is_for_walk_in, settle }
import ./overtime { keeps_nobody_later, kept_later }
import ./planner { Minute, Slot }
import ./shop { Refusal, Shop }
import ./team { Team }

part room
part to_anyone
part promises/bookings
part proofs/bookings

// Why an order doesn't fit: it couldn't start on time, would hold up the appointment with this id,
// would end past its barber's finish, or would keep a barber later with this cut as their last.
pub type Clash =
  | not_free_until(Minute)
  | holds_up(id: Int)
  | past_finish(finish: Minute)
  | keeps_later(last: Slot)

// The shop as it would be with an order, and where that would be planned.
pub data Trial { shop: Shop, id: Int, slot: Slot?, clash: Clash? }

// `editing` is the id of the card whose order this replaces, or none for a new card.
pub fn try_order(shop: Shop, editing: Int?, order: Order, now: Minute) -> Trial {
  claim succeeds == is_valid(shop, editing, order, now)
  claim if succeeds { is_trial_of(result, shop, editing, order, now) }
  claim if succeeds and not is_booking(shop, editing, order, now) {
    (result.clash is none) == (editing is not none or ends_by_finish(result.slot, shop.team, now))
  }

  claim if succeeds and is_booking(shop, editing, order, now) {
    fits_if_it_has_a_way(result, shop, editing, order, now)
      and is_sound_if_it_fits(result, shop, order, now)
  }

  claim if succeeds { lets_them_take_anyone(result, shop, order, now) }

  if booked_time(shop, editing, order, now) is some(at) {
    try_booking(shop, editing, order, at, now)
  } else if editing is some(id) {
    try_plain_edit(shop, id, order, now)
  } else {
    try_walk_in(shop, order, now)
  }
}

// The time that an order books. A new name books nothing, and nor does a change to an appointment
// that's already overdue.
fn booked_time(shop: Shop, editing: Int?, order: Order, now: Minute) -> Minute? {
  at = try order.appointment
  is_only_renamed = editing is some(id)
    and shop.card(id) is some(card)
    and order == Order { ..card.order, name: order.name }
  if at >= now and not is_only_renamed { at } else { none }
}

// A new card whose appointment has passed comes here too, and is refused by the shop.
fn try_walk_in(shop: Shop, order: Order, now: Minute) -> Trial {
  (placed, id) = with_order(shop, none, order, now)
  slot = slot_of(forecast(placed, now), id)
  Trial { shop: placed, id, slot, clash: past_finish(shop.team, slot, now) }
}

// An edit that books nothing has nothing to clash with.
fn try_plain_edit(shop: Shop, id: Int, order: Order, now: Minute) -> Trial {
  (placed, _) = with_order(ready_for_edit(shop, id, order, now), id, order, now)
  Trial { shop: placed, id, slot: slot_of(forecast(placed, now), id), clash: none }
}

fn try_booking(shop: Shop, editing: Int?, order: Order, at: Minute, now: Minute) -> Trial {
  proved require is_booking(shop, editing, order, now) and order.appointment == at
  claim succeeds == is_valid(shop, editing, order, now)
  claim if succeeds { is_trial_of(result, shop, editing, order, now) }
  claim if succeeds { fits_if_it_has_a_way(result, shop, editing, order, now) }
  claim if succeeds { is_sound_if_it_fits(result, shop, order, now) }
  claim if succeeds { lets_them_take_anyone(result, shop, order, now) }

  // This fails if the shop would refuse the order however much room there was.
  (_, id) = with_order(shop, editing, order, now)
  before = settle(shop, now)
  booking = Booking { id, editing, at }
  after = make_room(ways_to_try(before, booking, order, now), before, booking, order, now)
  proof booking_has_slot(before.shop, after, id, order, now)

  slots = forecast(after.shop, now)
  prove slots == after.slots
  terms = terms_for(before, id, order)
  due = terms.latest_start(at, slot_of(slots, id), shop.team, now)
  clash = find_clash(after.shop, id, due, before.slots, slots)
  proof slot_is_not_early(before, id, at, now)
  prove due >= at
  proof if clash is none {
    no_clash_is_no_later(shop, before, after, id, order, due, now)
  }

  reason = if clash is none and terms.mind_hours() {
    clash_with_hours(shop.team, id, before.slots, slots, now)
  } else {
    clash
  }

  Trial { shop: after.shop, id, slot: slot_of(slots, id), clash: reason }
}

// The shop with the order on its card, and that card's id.
fn with_order(shop: Shop, editing: Int?, order: Order, now: Minute) -> (Shop, Int) {
  claim succeeds == is_valid(shop, editing, order, now)
  claim if succeeds {
    result.1 == (editing else shop.coming_id()) and has_placed(shop, result.0, result.1, order)
  }

  claim if succeeds {
    result.0.cards.size == shop.cards.size + if editing is none { 1 } else { 0 }
  }

  claim if succeeds {
    every at, card in shop.cards {
      if card.id == editing {
        result.0.cards[at].stage == card.stage
      } else {
        identical(result.0.cards[at], card)
      }
    }
  }

  claim every card in shop.cards {
    if succeeds
        and card.id == editing
        and card.order.appointment is not none
        and keeps_to(card.order, order) {
      keeps_barber(shop, result.0, card.id)
    }
  }

  claim if succeeds and editing is none and order.appointment is not none {
    identical(
      result.0.cards,
      shop.cards + [Card { id: result.1, order, stage: :booked, added: now }],
    )
  }

  var after = copy shop
  id = editing else after.add(order, now)
  if editing is not none { after.amend(id, order, now) }
  (after, id)
}

// Whether an order changes nothing but the name, and perhaps the barber to anyone.
spec fn keeps_to(earlier: Order, order: Order) -> Bool {
  order == Order { ..earlier, name: order.name, wanted: order.wanted }
    and (order.wanted is none or order.wanted == earlier.wanted)
}

// Where another appointment was planned before a booking, and where it is with it.
data Shift { id: Int, was: Slot, slot: Slot }

fn other_appointments(shop: Shop, id: Int) -> List<Card> {
  shop.cards.filter(
    card => card.id != id and card.is_pending() and card.order.appointment is not none
  )
}

fn shifts(shop: Shop, id: Int, before: [Slot], after: [Slot]) -> List<Shift> {
  other_appointments(shop, id).filter_map(card => {
    Shift { id: card.id, was: try slot_of(before, card.id), slot: try slot_of(after, card.id) }
  })
}

// `before` and `after` are the forecasts without the booking and with it.
fn find_clash(shop: Shop, id: Int, due: Minute, before: [Slot], after: [Slot]) -> Clash? {
  claim (result is none) == is_clash_free(shop.cards, id, due, before, after)

  if slot_of(after, id) is some(own) and own.start > due { return :not_free_until(own.start) }
  held_up = try shifts(shop, id, before, after).first_where(it => it.slot.start > it.was.start)
  :holds_up(held_up.id)
}

fn clash_with_hours(team: Team, id: Int, before: [Slot], after: [Slot], now: Minute) -> Clash? {
  claim (result is none) == minds_hours(team, id, before, after, now)

  if past_finish(team, slot_of(after, id), now) is some(clash) { return clash }
  :keeps_later(try kept_later(team, before, team, after, now).first())
}

fn past_finish(team: Team, slot: Slot?, now: Minute) -> Clash? {
  own = try slot
  finish = try team.workday(own.barber, now).finish
  if own.end > finish { :past_finish(finish) } else { none }
}

pub fn take_order(edit shop: Shop, editing: Int?, order: Order, now: Minute) -> ignorable Int {
  // Nobody else's order changes, so whoever asked for a barber still has them.
  claim every at, card in (old shop).cards {
    card.id == editing or shop.cards.get(at)?.order == card.order
  }

  // The card has the order, the line is as it was, and a new card is at its end.
  claim if succeeds { has_placed(old shop, shop, result, order) } else { identical(shop, old shop) }

  // An order is only taken if a barber could serve it. promises/quotes.stet says when a walk-in is.
  claim if succeeds { is_valid(old shop, editing, order, now) }

  // What the form shows as fitting is taken, just as it was shown.
  claim if try_order(old shop, editing, order, now) returns shown {
    succeeds == (shown.clash is none) and if succeeds { identical(shop, shown.shop) }
  }

  // A booking starts on time, and every other appointment keeps a slot that's no later.
  claim if succeeds and is_booking(old shop, editing, order, now) {
    is_kept(old shop, result, order, forecast(old shop, now), forecast(shop, now), now)
  }

  // It ends by its barber's finish and keeps no barber later, unless it only changes to anyone.
  claim if succeeds and is_booking(old shop, editing, order, now) {
    (editing is not none and only_takes_anyone(old shop, result, order))
      or minds_hours(shop.team, result, forecast(old shop, now), forecast(shop, now), now)
  }

  trial = try_order(shop, editing, order, now)
  if trial.clash is not none {
    fail if order.appointment is none { Refusal.no_time } else { Refusal.double_booked }
  }

  shop = trial.shop
  trial.id
}

// Whether some barber could serve the order, and its time is one that it may have.
spec fn is_valid(shop: Shop, editing: Int?, order: Order, now: Minute) -> Bool {
  if editing is some(id) { return shop.can_amend(id, order, now) }
  shop.team.can_serve(order.service, order.wanted)
    and if order.appointment is some(at) { at >= now }
}

// Whether an order is for a time that's still to come, and changes more than a name.
spec fn is_booking(shop: Shop, editing: Int?, order: Order, now: Minute) -> Bool {
  order.appointment is some(at) and at >= now and every card in shop.cards {
    card.id != editing or Order { ..card.order, name: order.name } != order
  }
}

// Whether the trial's shop has the order on the right card, and its slot is that card's.
spec fn is_trial_of(trial: Trial, shop: Shop, editing: Int?, order: Order, now: Minute) -> Bool {
  trial.id == (editing else shop.coming_id())
    and has_placed(shop, trial.shop, trial.id, order)
    and trial.slot == slot_of(forecast(trial.shop, now), trial.id)
}

// A booking fits if one of its ways has room, and with a barber by name only then.
// promises/bookings.stet says what follows from that.
spec fn fits_if_it_has_a_way(
  trial: Trial,
  shop: Shop,
  editing: Int?,
  order: Order,
  now: Minute,
) -> Bool {
  if order.appointment is some(at) {
    (before, booking) = (settle(shop, now), Booking { id: trial.id, editing, at })
    ways = ways_to_try(before, booking, order, now)
    (if has_way(ways, before, booking, order, now) { trial.clash is none })
      and if order.wanted is not none and trial.clash is none {
        has_way(ways, before, booking, order, now)
      }
  }
}

// A booking that fits starts on time and makes no appointment later. It also minds the hours,
// unless it only changes to anyone.
spec fn is_sound_if_it_fits(trial: Trial, shop: Shop, order: Order, now: Minute) -> Bool {
  if trial.clash is none {
    is_kept(shop, trial.id, order, forecast(shop, now), forecast(trial.shop, now), now)
      and (only_takes_anyone(shop, trial.id, order)
        or minds_hours(shop.team, trial.id, forecast(shop, now), forecast(trial.shop, now), now))
  }
}

// Whoever has a time can always change to anyone.
spec fn lets_them_take_anyone(trial: Trial, shop: Shop, order: Order, now: Minute) -> Bool {
  if only_takes_anyone(shop, trial.id, order)
      and slot_of(forecast(shop, now), trial.id) is not none {
    trial.clash is none
  }
}

// Whether the card with this id has this order, every other is as it was, and any new one is last.
// Who's penciled in is left open.
spec fn has_placed(shop: Shop, after: Shop, id: Int, order: Order) -> Bool {
  identical(after.team, shop.team)
    and identical(after.breaks, shop.breaks)
    and shop.cards.size <= after.cards.size
    and (every at, card in shop.cards {
      after.cards[at].id == card.id
        and (card.id == id or identical(after.cards[at], Card {
          ..card,
          penciled: after.cards[at].penciled,
          penciled_rank: after.cards[at].penciled_rank,
        }))
    })
    and (every card in after.cards[shop.cards.size..] { card.id == id })
    and any card in after.cards { card.id == id and card.order == order and card.is_pending() }
}

spec fn only_takes_anyone(shop: Shop, id: Int, order: Order) -> Bool {
  any card in shop.cards {
    card.id == id and order == Order { ..card.order, name: order.name, wanted: none }
  }
}

spec fn ends_by_finish(slot: Slot?, team: Team, now: Minute) -> Bool {
  if slot is some(own) and team.finish_of(own.barber, now) is some(finish) { own.end <= finish }
}

spec fn minds_hours(team: Team, id: Int, before: [Slot], after: [Slot], now: Minute) -> Bool {
  ends_by_finish(slot_of(after, id), team, now) and keeps_nobody_later(team, before, after, now)
}

// Someone who's running late, and only gives up their barber, is no later than they were. One
// who had no time may be as late as their new barber's start.
spec fn is_kept(
  shop: Shop,
  id: Int,
  order: Order,
  before: [Slot],
  after: [Slot],
  now: Minute,
) -> Bool {
  slot_of(after, id) is some(own)
    and (own.start == order.appointment
      or (only_takes_anyone(shop, id, order)
        and (slot_of(before, id)?.start else shop.team.start_of(own.barber, now)) is some(latest)
        and own.start <= latest))
    and none_is_later(shop.cards, id, before, after)
}

// Whether every appointment to come, but the one with this id, still has a slot in `after`, which
// starts no later.
spec fn none_is_later(cards: [Card], except: Int, before: [Slot], after: [Slot]) -> Bool {
  every card in cards {
    if is_other_appointment(card, except) and slot_of(before, card.id) is some(was) {
      slot_of(after, card.id) is some(slot) and slot.start <= was.start
    }
  }
}

spec fn is_other_appointment(card: Card, id: Int) -> Bool {
  card.id != id and card.is_pending() and card.order.appointment is not none
}

// What `find_clash` checks. That nobody loses their slot needs no check, since it's proved.
spec fn is_clash_free(cards: [Card], id: Int, due: Minute, before: [Slot], after: [Slot]) -> Bool {
  (if slot_of(after, id) is some(own) { own.start <= due }) and every card in cards {
    if is_other_appointment(card, id)
        and slot_of(before, card.id) is some(was)
        and slot_of(after, card.id) is some(slot) {
      slot.start <= was.start
    }
  }
}
