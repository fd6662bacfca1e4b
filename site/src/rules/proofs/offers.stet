part of offers

// The proofs of promises/offers.stet.
import ../late {
  Settled, diary_ends_at_walk_ins, forecast_has_diary, has_settled, is_booked_in, is_first_gap,
  is_up_to_walk_ins, kept_barber_keeps_slots,
}
import ../openings { diary_of, is_better_gap, is_firm, is_opening, runs_over }
import ../planner { Job }
import ../turns { Day, Need, is_forecast, is_turn, need_of_card }
import ./changes { gap_is_filled, leaves_room, needs_by_card, needs_by_place }
import ./settling {
  alike_days_settle_alike, gap_was_there, same_needs_are_alike, settling_delays_nobody,
  settling_pencils_in,
}

proof fn anyone_gets_next_slot(
  shop: Shop,
  after: Shop,
  place: Size,
  now: Minute,
  before: Settled,
  position: Size,
  flexible: Card,
  best: Slot,
  again: Settled,
) {
  spec (was, day, slots) = (day_of(before.shop, now), day_of(again.shop, now), before.slots)

  require has_settled(before, shop, now) and has_settled(again, after, now)
  require has_taken_anyone(shop, after, place) and shop.cards[place].order.appointment is none
  require position < slots.size
    and slots[position].job == :cut(shop.cards[place].id)
    and best.job == slots[position].job
  require identical(flexible, Card { ..shop.cards[place], order: after.cards[place].order })
  require if turns.has_place(flexible, now)
      and need_of_card(flexible, place, shop.team, now) is some(need) {
    is_turn(best, need, shop.team, slots[..position])
  }

  claim best.start <= slots[position].start or not is_within_hours(slots[position], shop.team, now)
  claim again.slots.has(best) and every slot in again.slots { slot.job != best.job or slot == best }
  claim every slot in slots[..position] { again.slots.has(slot) }

  (first, second) = (day_of(shop, now), day_of(after, now))
  needs_by_card(first, second)
  prove every job: Job { job == best.job or second.need(job) == first.need(job) }
  same_needs_are_alike(shop, after, before, now)
  alike_days_settle_alike(first, was, slots, second, day, again.slots)
  prove was.need(best.job) == first.need(best.job) and day.need(best.job) == second.need(best.job)
  prove was.need(best.job) is some(need) and day.need(best.job) == Need { ..need, barber: none }
  walk_in_gets_turn(best, position, slots, was, again.slots, day)
}

proof fn walk_in_gets_turn(
  best: Slot,
  position: Size,
  slots: [Slot],
  was: Day,
  again: [Slot],
  day: Day,
) {
  require is_forecast(slots, was) and is_forecast(again, day) and identical(day.team, was.team)
  require position < slots.size and slots[position].job == best.job
  require every job: Job { job == best.job or day.need(job) == was.need(job) }
  require was.need(best.job) is some(need) and day.need(best.job) == Need { ..need, barber: none }
  require day.need(best.job) is some(need) and is_turn(best, need, day.team, slots[..position])

  claim best.start <= slots[position].start or runs_over(slots[position], was)
  claim again.has(best) and every slot in again { slot.job != best.job or slot == best }
  claim every slot in slots[..position] { again.has(slot) }

  prove leaves_room(best, position, slots, was, day)

  filter_all(slots[..position], slot => day.goes_before(slot.job, best.job))
  gap_is_filled(best, position, slots, was, again, day)
}

proof fn appointment_is_in_diary(
  shop: Shop,
  before: Settled,
  place: Size,
  own: Slot,
  diary: [Slot],
  now: Minute,
) {
  spec day = day_of(before.shop, now)

  require has_settled(before, shop, now) and place < shop.cards.size

  spec card = shop.cards[place]

  require card.is_pending() and card.order.appointment is not none
  require before.slots.has(own) and own.job == :cut(card.id)
  require is_up_to_walk_ins(diary, before.slots, shop)

  claim diary == diary_of(before.slots, day) and is_booked_in(card, own, diary, day)

  diary_ends_at_walk_ins(diary, before.slots, before.shop, now)
  needs_by_place(before.shop, now)
  forecast_has_diary(before.slots, day)
}

// Everyone's penciled in, so the only opening that there can be is this appointment's.
proof fn anyone_takes_opening(
  shop: Shop,
  before: Settled,
  after: Shop,
  place: Size,
  again: Settled,
  now: Minute,
) {
  spec (was, day, slots) = (day_of(before.shop, now), day_of(after, now), before.slots)

  require has_settled(before, shop, now) and has_settled(again, after, now)
  require has_taken_anyone(before.shop, after, place)
    and shop.cards[place].order.appointment is not none

  spec id = shop.cards[place].id

  require any slot in slots { slot.job == :cut(id) }

  claim every slot in slots {
    any other in again.slots {
      other.job == slot.job and (is_for_walk_in(slot, shop) or other.start <= slot.start)
    }
  }

  claim if is_first_gap(none, :cut(id), diary_of(slots, was), was) { again.slots == slots }

  kept_barber_keeps_slots(before.shop, after, id, slots, now)
  settling_pencils_in(day_of(shop, now), was, slots)
  settling_pencils_in(day, day_of(again.shop, now), again.slots)
  settling_delays_nobody(slots, day, day_of(again.shop, now), again.slots)
  prove every slot in slots { is_for_walk_in(slot, shop) or is_firm(slot.job, day) }
  prove every slot in slots { day.is_due(slot.job) }
  prove every gap: Slot {
    if is_opening(gap, diary_of(slots, day), day) {
      gap.job == :cut(id) and is_better_gap(gap, diary_of(slots, was), was)
    }
  } by {
    gap_was_there(gap, slots, was, slots, day)
  }
}

proof fn anyone_costs_nobody_their_time(
  shop: Shop,
  after: Shop,
  place: Size,
  now: Minute,
  before: Settled,
  again: Settled,
) {
  spec (first, second) = (day_of(shop, now), day_of(after, now))

  require has_settled(before, shop, now) and has_settled(again, after, now)
  require has_taken_anyone(shop, after, place) and shop.cards[place].order.appointment is none

  claim every slot in before.slots {
    any other in again.slots { other.job == slot.job }
  }

  settling_pencils_in(first, day_of(before.shop, now), before.slots)
  settling_pencils_in(second, day_of(again.shop, now), again.slots)
  needs_by_card(first, second)
  prove every job: Job {
    second.need(job) == first.need(job)
      or (first.need(job) is some(need) and second.need(job) == Need { ..need, barber: none })
  }

  prove every slot in before.slots { first.is_due(slot.job) and second.is_due(slot.job) }
}
