part of intake

// The proofs of what a booking promises.
import ../late { has_settled, keeps_barber, kept_barber_keeps_slots, only_pencils_differ }
import ../openings {
  delays_only_walk_ins, diary_of, has_no_opening, is_firm, is_opening, runs_over,
}
import ../planner { Job }
import ../turns { Day, day_of, is_forecast }
import ./changes {
  gap_is_filled, jobs_are_distinct, keeps_need, needs_by_card, needs_by_place, pins,
}
import ./settling { gap_was_there, settling_delays_nobody, settling_pencils_in }

// Whether the slots are the forecast of a shop in which everyone's penciled in as they have them.
spec fn is_at_rest(settled: Settled, now: Minute) -> Bool {
  is_forecast(settled.slots, day_of(settled.shop, now))
    and has_no_opening(settled.slots, day_of(settled.shop, now))
}

proof fn settles_to_rest(settled: Settled, shop: Shop, now: Minute) {
  require has_settled(settled, shop, now)
  claim is_at_rest(settled, now)
}

// A booking that a barber could serve gets a slot.
proof fn booking_has_slot(shop: Shop, after: Settled, id: Int, order: Order, now: Minute) {
  require is_at_rest(after, now) and has_placed(shop, after.shop, id, order)
  require order.appointment is some(at) and at >= now
  require shop.team.can_serve(order.service, order.wanted)

  claim slot_of(after.slots, id) is some(own) and order.appointment is some(at) and own.start >= at

  if after.shop.cards.find_where(it => it.id == id) is some(place) {
    card_is_due(after.shop, place, now)
  }
}

proof fn slot_is_not_early(settled: Settled, id: Int, at: Minute, now: Minute) {
  require is_at_rest(settled, now)
  claim every card in settled.shop.cards {
    if card.id == id
        and card.is_pending()
        and card.order.appointment == at
        and slot_of(settled.slots, id) is some(slot) {
      slot.start >= at
    }
  }
}

// Whoever had a slot still has one.
proof fn keeps_a_slot(
  before: Settled,
  after: Settled,
  place: Size,
  id: Int,
  order: Order,
  now: Minute,
) {
  require is_at_rest(before, now) and is_at_rest(after, now)
  require has_placed(before.shop, after.shop, id, order) and place < before.shop.cards.size

  spec card = before.shop.cards[place]
  claim if is_other_appointment(card, id) and slot_of(before.slots, card.id) is not none {
    slot_of(after.slots, card.id) is not none
  }

  if not is_other_appointment(card, id) { return }
  needs_by_place(before.shop, now)
  card_is_due(after.shop, place, now)
}

// Whether each appointment that has a slot in `stayed` has one in `after` that's no later.
spec fn are_no_later(cards: [Card], stayed: [Slot], after: [Slot]) -> Bool {
  every card in cards {
    if card.is_pending() and card.order.appointment is not none {
      (slot_of(after, card.id) is none) == (slot_of(stayed, card.id) is none)
        and if slot_of(stayed, card.id) is some(was) and slot_of(after, card.id) is some(slot) {
          slot.start <= was.start
        }
    }
  }
}

proof fn settling_is_no_later(shop: Shop, stayed: [Slot], after: Settled, now: Minute) {
  spec (was, day) = (day_of(shop, now), day_of(after.shop, now))

  require is_forecast(stayed, was) and has_settled(after, shop, now)

  claim are_no_later(after.shop.cards, stayed, after.slots)

  settling_pencils_in(was, day, after.slots)
  settling_delays_nobody(stayed, was, day, after.slots)
  jobs_are_distinct(after.slots, day)
  prove every slot in after.slots { day.is_due(slot.job) and was.is_due(slot.job) }
  prove every card in after.shop.cards {
    if card.is_pending()
        and card.order.appointment is not none
        and slot_of(stayed, card.id) is some(slot) {
      is_firm(slot.job, was)
    }
  }
}

// Changing to anyone, with the same barber penciled in, makes no appointment later.
proof fn kept_barber_is_no_later(
  before: Settled,
  placed: Shop,
  after: Settled,
  id: Int,
  now: Minute,
) {
  require is_at_rest(before, now)
    and keeps_barber(before.shop, placed, id)
    and has_settled(after, placed, now)
  require slot_of(before.slots, id) is not none
  claim are_no_later(after.shop.cards, before.slots, after.slots)

  kept_barber_keeps_slots(before.shop, placed, id, before.slots, now)
  settling_is_no_later(placed, before.slots, after, now)
}

// Nor does it change any slot, if the booking is on time and within hours.
proof fn kept_barber_stays(before: Settled, placed: Shop, after: Settled, id: Int, now: Minute) {
  require is_at_rest(before, now)
    and keeps_barber(before.shop, placed, id)
    and has_settled(after, placed, now)
  require slot_of(before.slots, id) is some(own)
    and ends_by_finish(own, placed.team, now)
    and any card in before.shop.cards {
      card.id == id and card.order.appointment is some(at) and own.start <= at
    }

  claim after.slots == before.slots

  (was, day, slots) = (day_of(before.shop, now), day_of(placed, now), before.slots)
  kept_barber_keeps_slots(before.shop, placed, id, slots, now)
  needs_by_place(before.shop, now)
  jobs_are_distinct(slots, was)
  own = slot_of(slots, id) else return
  prove was.need(own.job) is some(need) and need.ready >= own.start and not runs_over(own, was)
  prove every gap: Slot {
    if is_opening(gap, diary_of(slots, day), day) { is_opening(gap, diary_of(slots, was), was) }
  } by {
    gap_was_there(gap, slots, was, slots, day)
  }

  settling_delays_nobody(slots, day, day_of(after.shop, now), after.slots)
}

// Whether `placed` has a new booking with the gap's barber, which only walk-ins keep from the gap.
spec fn is_open(
  gap: Slot,
  before: Settled,
  placed: Shop,
  id: Int,
  order: Order,
  now: Minute,
) -> Bool {
  is_at_rest(before, now)
    and identical(placed.team, before.shop.team)
    and identical(placed.breaks, before.shop.breaks)
    and identical(
      placed.cards,
      before.shop.cards + [Card { id, order, stage: :booked, added: now }],
    )
    and gap.job == :cut(id)
    and order.appointment == gap.start
    and gap.start >= now
    and gap.start >= (placed.team.start_of(gap.barber, now) else now)
    and order.wanted == gap.barber
    and placed.team.pace_of(gap.barber, order.service) == gap.end - gap.start
    and every slot in before.slots { is_apart(slot, gap) or is_for_walk_in(slot, before.shop) }
}

// The booking takes its gap, and no slot ahead of the walk-ins' is later.
proof fn booking_fills_gap(
  gap: Slot,
  before: Settled,
  placed: Shop,
  id: Int,
  order: Order,
  stayed: [Slot],
  after: Settled,
  now: Minute,
) {
  spec (was, day) = (day_of(before.shop, now), day_of(placed, now))

  require is_open(gap, before, placed, id, order, now)
  require is_forecast(stayed, day) and has_settled(after, placed, now)

  claim is_clash_free(after.shop.cards, id, gap.start, before.slots, after.slots)
  claim slot_of(after.slots, id) == gap

  prove day.cards.size == was.cards.size + 1 and day.cards[was.cards.size].id == id
  needs_by_card(was, day)
  prove every slot in before.slots { is_for_walk_in(slot, before.shop) != is_firm(slot.job, was) }
  diary_keeps_slots(gap, before.slots, was, stayed, day)
  jobs_are_distinct(stayed, day)
  prove slot_of(stayed, id) == gap

  settling_is_no_later(placed, stayed, after, now)
  needs_by_place(after.shop, now)
  prove slot_of(after.slots, id) is some(own)
    and own.start == gap.start
    and own.barber == gap.barber
}

proof fn diary_keeps_slots(gap: Slot, before: [Slot], was: Day, slots: [Slot], day: Day) {
  require is_forecast(before, was) and is_forecast(slots, day) and identical(day.team, was.team)
  require day.need(gap.job) is some(need)
    and pins(need, gap, day.team)
    and need.rank.round == turns.diary
  require every slot in before { slot.job != gap.job and keeps_need(slot, was, day) }
  require every job: Job {
    if job != gap.job and day.is_due(job) { was.is_due(job) }
  }

  require every slot in before { is_apart(slot, gap) or not is_firm(slot.job, was) }
  claim slots.has(gap) and every slot in before { not is_firm(slot.job, was) or slots.has(slot) }

  count = before.find_where(slot => not is_firm(slot.job, was)) else before.size
  prove every slot in before[count..] { not is_firm(slot.job, was) }
  gap_is_filled(gap, count, before, was, slots, day)
}

// A card that was placed with one order, and then given another, has been placed with that.
proof fn order_is_placed(
  shop: Shop,
  tried: Shop,
  placed: Shop,
  after: Shop,
  id: Int,
  order: Order,
) {
  require any earlier: Order { has_placed(shop, tried, id, earlier) }
  require has_placed(tried, placed, id, order) and placed.cards.size == tried.cards.size
  require only_pencils_differ(placed, after)
  claim has_placed(shop, after, id, order)
}

proof fn no_clash_is_no_later(
  shop: Shop,
  before: Settled,
  after: Settled,
  id: Int,
  order: Order,
  due: Minute,
  now: Minute,
) {
  require only_pencils_differ(shop, before.shop)
    and is_at_rest(before, now)
    and is_at_rest(after, now)
  require has_placed(before.shop, after.shop, id, order)
  require is_clash_free(after.shop.cards, id, due, before.slots, after.slots)
  claim none_is_later(shop.cards, id, before.slots, after.slots)

  prove every place, card in shop.cards {
    if is_other_appointment(card, id) and slot_of(before.slots, card.id) is some(was) {
      slot_of(after.slots, card.id) is some(slot) and slot.start <= was.start
    }
  } by {
    keeps_a_slot(before, after, place, id, order, now)
  }
}
