part of intake

// The proofs of what a booking promises.
import ../turns { day_of, is_forecast, takes }
import ./changes { ahead_of, gap_is_filled, jobs_are_distinct, leaves_room, needs_by_card, pins }

// Whoever had a slot still has one, and a booking that a barber could serve gets its own.
proof fn all_have_slots(
  shop: Shop,
  after: Shop,
  id: Int,
  order: Order,
  now: Minute,
  before: [Slot],
  slots: [Slot],
) {
  spec (was, day) = (day_of(shop, now), day_of(after, now))

  require is_forecast(before, was)
    and is_forecast(slots, day)
    and has_placed(shop, after, id, order)
  require order.appointment is some(at) and at >= now
  require shop.team.can_serve(order.service, order.wanted)

  claim every slot in before {
    any other in slots { other.job == slot.job }
  }

  claim slot_of(slots, id) is some(own) and order.appointment is some(at) and own.start >= at

  needs_by_card(was, day)
  prove every barber: Int {
    if (order.wanted is none or order.wanted == barber)
        and shop.team.pace_of(barber, order.service) is not none {
      day.need(:cut(id)) is some(need) and takes(day.team, need, barber) is not none
    }
  }

  prove every slot in before {
    slot.job == :cut(id)
      or day.need(slot.job) is some(need) and takes(day.team, need, slot.barber) is not none
  }
}

// Whether `placed` has a new booking, which only walk-ins keep from `gap`.
spec fn is_open(
  gap: Slot,
  shop: Shop,
  placed: Shop,
  booking: Booking,
  order: Order,
  now: Minute,
  before: [Slot],
) -> Bool {
  is_forecast(before, day_of(shop, now))
    and identical(placed.team, shop.team)
    and identical(placed.breaks, shop.breaks)
    and identical(
      placed.cards,
      shop.cards + [Card { id: booking.id, order, stage: :booked, added: now }],
    )
    and (gap.job, gap.start) == (:cut(booking.id), booking.at)
    and order.appointment == booking.at
    and booking.at >= now
    and (order.wanted is none or order.wanted == gap.barber)
    and shop.team.pace_of(gap.barber, order.service) == gap.end - gap.start
    and every slot in before { is_apart(slot, gap) or is_for_walk_in(slot, shop) }
}

proof fn free_barber_has_room(
  ways: [Way],
  gap: Slot,
  shop: Shop,
  placed: Shop,
  booking: Booking,
  order: Order,
  now: Minute,
  before: [Slot],
) {
  spec day = penciled_day(day_of(placed, now), before)
  spec way = Way { barber: gap.barber, move: none }

  require is_open(gap, shop, placed, booking, order, now, before)

  require ways.has(way)

  claim has_way(ways, placed, booking, before, now)

  prove every slots: List<Slot> {
    if is_forecast(slots, followed_day(day, booking.id, way)) {
      fits_in(slots, day, booking, way, before)
    }
  } by {
    booking_fills_gap(gap, shop, placed, booking, order, now, before, slots)
  }
}

// The booking takes its gap, and no slot ahead of the walk-ins' changes.
proof fn booking_fills_gap(
  gap: Slot,
  shop: Shop,
  placed: Shop,
  booking: Booking,
  order: Order,
  now: Minute,
  before: [Slot],
  slots: [Slot],
) {
  spec was = day_of(shop, now)
  spec way = Way { barber: gap.barber, move: none }
  spec penciled = penciled_day(day_of(placed, now), before)
  spec day = followed_day(penciled, booking.id, way)

  require is_open(gap, shop, placed, booking, order, now, before) and is_forecast(slots, day)

  claim fits_in(slots, penciled, booking, way, before)

  prove every place, card in shop.cards { identical(day.cards[place], penciled_by(card, before)) }
  prove day.cards.size == shop.cards.size + 1 and day.cards[shop.cards.size].id == booking.id
  needs_by_card(was, day)
  jobs_are_distinct(before, was)
  prove day.need(gap.job) is some(need)
    and pins(need, gap, day.team)
    and need.rank.round == turns.diary
  prove every slot in before { slot.job != gap.job and keeps_need(slot, was, day) }
  prove every slot in before { is_for_walk_in(slot, shop) == is_after_diary(slot, was) }
  diary_keeps_slots(gap, before, was, slots, day)
  jobs_are_distinct(slots, day)
}

proof fn diary_keeps_slots(gap: Slot, before: [Slot], was: Day, slots: [Slot], day: Day) {
  require is_forecast(before, was) and is_forecast(slots, day) and identical(day.team, was.team)
  require day.need(gap.job) is some(need)
    and pins(need, gap, day.team)
    and need.rank.round == turns.diary
  require every slot in before { slot.job != gap.job and keeps_need(slot, was, day) }
  require every job: Job {
    if job != gap.job and day.is_due(job) { was.is_due(job) }
  }

  require every slot in before { is_apart(slot, gap) or is_after_diary(slot, was) }
  claim slots.has(gap) and every slot in before { is_after_diary(slot, was) or slots.has(slot) }

  count = before.find_where(slot => is_after_diary(slot, was)) else before.size
  prove every slot in before[count..] { is_after_diary(slot, was) }
  gap_is_filled(gap, count, before, was, slots, day)
}

spec fn is_after_diary(slot: Slot, day: Day) -> Bool {
  day.need(slot.job) is some(need) and need.rank.round > turns.diary
}
