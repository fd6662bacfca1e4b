part of advice

// The proofs of promises.stet.
import ../card { Stage }
import ../late {
  Settled, diary_ends_at_walk_ins, forecast_has_diary, has_settled, is_booked_in, is_first_gap,
  is_up_to_walk_ins, kept_barber_keeps_slots,
}
import ../openings {
  diary_of, has_no_opening, is_better_gap, is_firm, is_opening, lasting_rank, runs_over,
}
import ../planner { Job, is_clear_of }
import ../turns { Day, Need, is_forecast, is_turn, need_of_card, takes }
import ./changes {
  forecast_stays, forecasts_agree, gap_is_filled, keeps_need, leaves_room, needs_by_card,
  needs_by_place, pins,
}
import ./leaving { needs_are_sound }
import ./settling {
  alike_days_settle_alike, gap_was_there, same_needs_are_alike, settling_delays_nobody,
  settling_pencils_in,
}

proof fn anyone_gets_next_slot(
  shop: Shop,
  after: Shop,
  place: Size,
  now: Minute,
  before: Settled,
  position: Size,
  flexible: Card,
  best: Slot,
  again: Settled,
) {
  spec (was, day, slots) = (day_of(before.shop, now), day_of(again.shop, now), before.slots)

  require has_settled(before, shop, now) and has_settled(again, after, now)
  require has_taken_anyone(shop, after, place) and shop.cards[place].order.appointment is none
  require position < slots.size
    and slots[position].job == :cut(shop.cards[place].id)
    and best.job == slots[position].job
  require identical(flexible, Card { ..shop.cards[place], order: after.cards[place].order })
  require if turns.has_place(flexible, now)
      and need_of_card(flexible, place, shop.team, now) is some(need) {
    is_turn(best, need, shop.team, slots[..position])
  }

  claim best.start <= slots[position].start or not is_within_hours(slots[position], shop.team, now)
  claim again.slots.has(best) and every slot in again.slots { slot.job != best.job or slot == best }
  claim every slot in slots[..position] { again.slots.has(slot) }

  (first, second) = (day_of(shop, now), day_of(after, now))
  needs_by_card(first, second)
  prove every job: Job { job == best.job or second.need(job) == first.need(job) }
  same_needs_are_alike(shop, after, before, now)
  alike_days_settle_alike(first, was, slots, second, day, again.slots)
  prove was.need(best.job) == first.need(best.job) and day.need(best.job) == second.need(best.job)
  prove was.need(best.job) is some(need) and day.need(best.job) == Need { ..need, barber: none }
  walk_in_gets_turn(best, position, slots, was, again.slots, day)
}

proof fn walk_in_gets_turn(
  best: Slot,
  position: Size,
  slots: [Slot],
  was: Day,
  again: [Slot],
  day: Day,
) {
  require is_forecast(slots, was) and is_forecast(again, day) and identical(day.team, was.team)
  require position < slots.size and slots[position].job == best.job
  require every job: Job { job == best.job or day.need(job) == was.need(job) }
  require was.need(best.job) is some(need) and day.need(best.job) == Need { ..need, barber: none }
  require day.need(best.job) is some(need) and is_turn(best, need, day.team, slots[..position])

  claim best.start <= slots[position].start or runs_over(slots[position], was)
  claim again.has(best) and every slot in again { slot.job != best.job or slot == best }
  claim every slot in slots[..position] { again.has(slot) }

  prove leaves_room(best, position, slots, was, day)

  filter_all(slots[..position], slot => day.goes_before(slot.job, best.job))
  gap_is_filled(best, position, slots, was, again, day)
}

proof fn appointment_is_in_diary(
  shop: Shop,
  before: Settled,
  place: Size,
  own: Slot,
  diary: [Slot],
  now: Minute,
) {
  spec day = day_of(before.shop, now)

  require has_settled(before, shop, now) and place < shop.cards.size

  spec card = shop.cards[place]

  require card.is_pending() and card.order.appointment is not none
  require before.slots.has(own) and own.job == :cut(card.id)
  require is_up_to_walk_ins(diary, before.slots, shop)

  claim diary == diary_of(before.slots, day) and is_booked_in(card, own, diary, day)

  diary_ends_at_walk_ins(diary, before.slots, before.shop, now)
  needs_by_place(before.shop, now)
  forecast_has_diary(before.slots, day)
}

// Everyone's penciled in, so the only opening that there can be is this appointment's.
proof fn anyone_takes_opening(
  shop: Shop,
  before: Settled,
  after: Shop,
  place: Size,
  again: Settled,
  now: Minute,
) {
  spec (was, day, slots) = (day_of(before.shop, now), day_of(after, now), before.slots)

  require has_settled(before, shop, now) and has_settled(again, after, now)
  require has_taken_anyone(before.shop, after, place)
    and shop.cards[place].order.appointment is not none

  spec id = shop.cards[place].id

  require any slot in slots { slot.job == :cut(id) }

  claim every slot in slots {
    any other in again.slots {
      other.job == slot.job and (is_for_walk_in(slot, shop) or other.start <= slot.start)
    }
  }

  claim if is_first_gap(none, :cut(id), diary_of(slots, was), was) { again.slots == slots }

  kept_barber_keeps_slots(before.shop, after, id, slots, now)
  settling_pencils_in(day_of(shop, now), was, slots)
  settling_pencils_in(day, day_of(again.shop, now), again.slots)
  settling_delays_nobody(slots, day, day_of(again.shop, now), again.slots)
  prove every slot in slots { is_for_walk_in(slot, shop) or is_firm(slot.job, day) }
  prove every slot in slots { day.is_due(slot.job) }
  prove every gap: Slot {
    if is_opening(gap, diary_of(slots, day), day) {
      gap.job == :cut(id) and is_better_gap(gap, diary_of(slots, was), was)
    }
  } by {
    gap_was_there(gap, slots, was, slots, day)
  }
}

proof fn anyone_costs_nobody_their_time(
  shop: Shop,
  after: Shop,
  place: Size,
  now: Minute,
  before: Settled,
  again: Settled,
) {
  spec (first, second) = (day_of(shop, now), day_of(after, now))

  require has_settled(before, shop, now) and has_settled(again, after, now)
  require has_taken_anyone(shop, after, place) and shop.cards[place].order.appointment is none

  claim every slot in before.slots {
    any other in again.slots { other.job == slot.job }
  }

  settling_pencils_in(first, day_of(before.shop, now), before.slots)
  settling_pencils_in(second, day_of(again.shop, now), again.slots)
  needs_by_card(first, second)
  prove every job: Job {
    second.need(job) == first.need(job)
      or (first.need(job) is some(need) and second.need(job) == Need { ..need, barber: none })
  }

  prove every slot in before.slots { first.is_due(slot.job) and second.is_due(slot.job) }
}

// Whether the card at `place` has gone from waiting to this stage, and nothing else has changed.
spec fn has_gone_to(stage: Stage, shop: Shop, after: Shop, place: Size) -> Bool {
  place < shop.cards.size
    and shop.cards[place].stage is :waiting
    and identical(after.team, shop.team)
    and identical(after.breaks, shop.breaks)
    and after.cards.size == shop.cards.size
    and every at, card in shop.cards {
      identical(after.cards[at], if at == place { Card { ..card, stage } } else { card })
    }
}

// Once it's under way, a job is planned ahead of those that it passed, but for the same gap.
proof fn starting_keeps_slots(own: Slot, slots: [Slot], was: Day, again: [Slot], day: Day) {
  require is_forecast(slots, was) and is_forecast(again, day) and identical(day.team, was.team)
  require slots.has(own) and every job: Job { job == own.job or day.need(job) == was.need(job) }
  require was.need(own.job) is some(need) and need.rank.round >= turns.diary
  require day.need(own.job) is some(need)
    and pins(need, own, day.team)
    and need.rank.round < turns.diary

  claim every slot in slots { again.has(slot) }

  prove every slot in slots {
    slot == own or (slot.job != own.job and is_clear_of(own, slot.barber, slot.start, slot.end))
  }

  gap_is_filled(own, slots.size, slots, was, again, day)
}

proof fn seating_keeps_slots(
  shop: Shop,
  after: Shop,
  place: Size,
  now: Minute,
  slots: [Slot],
  position: Size,
  again: [Slot],
) {
  spec (was, day) = (day_of(shop, now), day_of(after, now))

  require is_forecast(slots, was) and is_forecast(again, day)
  require position < slots.size
    and has_gone_to(:in_chair(slots[position].barber, now), shop, after, place)
  require slots[position].job == :cut(shop.cards[place].id) and slots[position].start == now

  claim every slot in slots { again.has(slot) }

  gap = slots[position]
  needs_by_card(was, day)
  starting_keeps_slots(gap, slots, was, again, day)
}

// Nobody had an opening, and sitting down makes none.
proof fn seating_moves_nobody(
  shop: Shop,
  before: Settled,
  seated: Shop,
  place: Size,
  position: Size,
  stayed: [Slot],
  again: Settled,
  now: Minute,
) {
  spec (was, day, slots) = (day_of(before.shop, now), day_of(seated, now), before.slots)

  require has_settled(before, shop, now)
    and has_settled(again, seated, now)
    and is_forecast(stayed, day)
  require position < slots.size
    and has_gone_to(:in_chair(slots[position].barber, now), before.shop, seated, place)
  require slots[position].job == :cut(shop.cards[place].id) and slots[position].start == now

  claim every slot in slots { again.slots.has(slot) }

  seating_keeps_slots(before.shop, seated, place, now, slots, position, stayed)
  needs_by_card(was, day)
  prove day.need(slots[position].job) is some(need)
    and need.rank.round == turns.cuts_under_way
    and not need.is_movable

  no_opening_is_made(slots[position], slots, was, stayed, day, now)
  settling_delays_nobody(stayed, day, day_of(again.shop, now), again.slots)
}

proof fn no_opening_is_made(
  own: Slot,
  slots: [Slot],
  was: Day,
  stayed: [Slot],
  day: Day,
  now: Minute,
) {
  require is_forecast(slots, was) and is_forecast(stayed, day) and identical(day.team, was.team)
  require has_no_opening(slots, was) and every slot in slots { stayed.has(slot) }
  require slots.has(own) and own.start == now
  require every job: Job { job == own.job or day.need(job) == was.need(job) }
  require day.need(own.job) is some(need) and is_firm(own.job, day) and not need.is_movable
  require if is_firm(own.job, was) { lasting_rank(own.job, day) == lasting_rank(own.job, was) }
  require every job: Job {
    if day.need(job) is some(need) { need.ready >= now }
  }

  claim has_no_opening(stayed, day)

  jobs_are_distinct(slots, was)
  jobs_are_distinct(stayed, day)
  prove every slot in stayed { slot.job == own.job or was.is_due(slot.job) }
  prove every gap: Slot {
    if is_opening(gap, diary_of(stayed, day), day) { is_opening(gap, diary_of(slots, was), was) }
  } by {
    gap_was_there(gap, slots, was, stayed, day)
  }
}

proof fn stepping_out_keeps_slots(
  shop: Shop,
  after: Shop,
  place: Size,
  back_by: Minute,
  now: Minute,
  before: Settled,
  own: Slot,
  again: Settled,
) {
  spec (was, day, slots) = (day_of(before.shop, now), day_of(again.shop, now), before.slots)

  require has_settled(before, shop, now) and has_settled(again, after, now)
  require has_gone_to(:stepped_out(back_by), shop, after, place)
  require slots.has(own) and own.job == :cut(shop.cards[place].id) and now <= back_by <= own.start

  claim again.slots == slots

  (first, second) = (day_of(shop, now), day_of(after, now))
  needs_by_card(first, second)
  jobs_are_distinct(slots, was)
  settling_pencils_in(first, was, slots)
  prove every job: Job { job == own.job or second.need(job) == first.need(job) }
  prove first.need(own.job) is some(need)
    and second.need(own.job) is some(later)
    and later == Need { ..need, ready: later.ready }
    and need.ready <= later.ready <= own.start
  alike_days_settle_alike(first, was, slots, second, day, again.slots)
  prove every job: Job { job == own.job or day.need(job) == was.need(job) }
  needs_are_sound(first)
  prove keeps_need(own, was, day)
  forecast_stays(slots, was, day)
  forecasts_agree(again.slots, slots, day)
}

// Anything that's under way at a chair would have it from this minute.
proof fn planned_barber_is_free(shop: Shop, place: Size, now: Minute, slots: [Slot], own: Slot) {
  spec day = day_of(shop, now)

  require is_forecast(slots, day)
    and place < shop.cards.size
    and shop.cards[place].stage is :waiting
  require slots.has(own) and own.job == :cut(shop.cards[place].id) and own.start == now

  claim every card in shop.cards { card.chair() != own.barber }
  claim every rest in shop.breaks {
    not (rest.barber == own.barber and rest.has_started and now < rest.at + rest.minutes)
  }

  needs_by_place(shop, now)
  nothing_is_under_way(slots, own, day)
}

proof fn nothing_is_under_way(slots: [Slot], own: Slot, day: Day) {
  require is_forecast(slots, day) and slots.has(own) and own.start == day.now
  require day.need(own.job) is some(need) and need.rank.round >= turns.diary
  require every job: Job {
    if day.need(job) is some(need) { need.rank.round >= turns.diary or need.ready == day.now }
  }

  require every slot in slots { slot.start < slot.end }
  claim every job: Job {
    if day.need(job) is some(need) and need.barber == own.barber and need.work is :minutes(_) {
      need.rank.round >= turns.diary
    }
  }

  if slots.find_where(slot => slot.barber == own.barber) is some(at) {
    first = slots[at]
    prove turns.is_free(slots[..at], first.barber, day.now, day.now + first.end - first.start)
    prove day.need(first.job) is some(need) and need.rank.round >= turns.diary
    prove every job: Job {
      if day.need(job) is some(need) and need.barber == own.barber and need.work is :minutes(_) {
        takes(day.team, need, own.barber) is not none and day.is_due(job)
      }
    }
  }
}
