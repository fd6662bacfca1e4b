part of seating

// The proofs of promises/seating.stet.
import ../late { Settled, has_settled }
import ../openings { diary_of, has_no_opening, is_firm, is_opening, lasting_rank }
import ../planner { Job, Slot, is_clear_of }
import ../turns { Day, day_of, is_forecast, takes }
import ./changes { gap_is_filled, jobs_are_distinct, needs_by_card, needs_by_place, pins }
import ./settling { gap_was_there, settling_delays_nobody }

// Once it's under way, a job is planned ahead of those that it passed, but for the same gap.
proof fn starting_keeps_slots(own: Slot, slots: [Slot], was: Day, again: [Slot], day: Day) {
  require is_forecast(slots, was) and is_forecast(again, day) and identical(day.team, was.team)
  require slots.has(own) and every job: Job { job == own.job or day.need(job) == was.need(job) }
  require was.need(own.job) is some(need) and need.rank.round >= turns.diary
  require day.need(own.job) is some(need)
    and pins(need, own, day.team)
    and need.rank.round < turns.diary

  claim every slot in slots { again.has(slot) }

  prove every slot in slots {
    slot == own or (slot.job != own.job and is_clear_of(own, slot.barber, slot.start, slot.end))
  }

  gap_is_filled(own, slots.size, slots, was, again, day)
}

proof fn seating_keeps_slots(
  shop: Shop,
  after: Shop,
  place: Size,
  now: Minute,
  slots: [Slot],
  position: Size,
  again: [Slot],
) {
  spec (was, day) = (day_of(shop, now), day_of(after, now))

  require is_forecast(slots, was) and is_forecast(again, day)
  require position < slots.size
    and has_gone_to(:in_chair(slots[position].barber, now), shop, after, place)
  require slots[position].job == :cut(shop.cards[place].id) and slots[position].start == now

  claim every slot in slots { again.has(slot) }

  gap = slots[position]
  needs_by_card(was, day)
  starting_keeps_slots(gap, slots, was, again, day)
}

// Nobody had an opening, and sitting down makes none.
proof fn seating_moves_nobody(
  shop: Shop,
  before: Settled,
  seated: Shop,
  place: Size,
  position: Size,
  stayed: [Slot],
  again: Settled,
  now: Minute,
) {
  spec (was, day, slots) = (day_of(before.shop, now), day_of(seated, now), before.slots)

  require has_settled(before, shop, now)
    and has_settled(again, seated, now)
    and is_forecast(stayed, day)
  require position < slots.size
    and has_gone_to(:in_chair(slots[position].barber, now), before.shop, seated, place)
  require slots[position].job == :cut(shop.cards[place].id) and slots[position].start == now

  claim every slot in slots { again.slots.has(slot) }

  seating_keeps_slots(before.shop, seated, place, now, slots, position, stayed)
  needs_by_card(was, day)
  prove day.need(slots[position].job) is some(need)
    and need.rank.round == turns.cuts_under_way
    and not need.is_movable

  no_opening_is_made(slots[position], slots, was, stayed, day, now)
  settling_delays_nobody(stayed, day, day_of(again.shop, now), again.slots)
}

proof fn no_opening_is_made(
  own: Slot,
  slots: [Slot],
  was: Day,
  stayed: [Slot],
  day: Day,
  now: Minute,
) {
  require is_forecast(slots, was) and is_forecast(stayed, day) and identical(day.team, was.team)
  require has_no_opening(slots, was) and every slot in slots { stayed.has(slot) }
  require slots.has(own) and own.start == now
  require every job: Job { job == own.job or day.need(job) == was.need(job) }
  require day.need(own.job) is some(need) and is_firm(own.job, day) and not need.is_movable
  require if is_firm(own.job, was) { lasting_rank(own.job, day) == lasting_rank(own.job, was) }
  require every job: Job {
    if day.need(job) is some(need) { need.ready >= now }
  }

  claim has_no_opening(stayed, day)

  jobs_are_distinct(slots, was)
  jobs_are_distinct(stayed, day)
  prove every slot in stayed { slot.job == own.job or was.is_due(slot.job) }
  prove every gap: Slot {
    if is_opening(gap, diary_of(stayed, day), day) { is_opening(gap, diary_of(slots, was), was) }
  } by {
    gap_was_there(gap, slots, was, stayed, day)
  }
}

// Anything that's under way at a chair would have it from this minute.
proof fn planned_barber_is_free(shop: Shop, place: Size, now: Minute, slots: [Slot], own: Slot) {
  spec day = day_of(shop, now)

  require is_forecast(slots, day)
    and place < shop.cards.size
    and shop.cards[place].stage is :waiting
  require slots.has(own) and own.job == :cut(shop.cards[place].id) and own.start == now

  claim every card in shop.cards { card.chair() != own.barber }
  claim every rest in shop.breaks {
    not (rest.barber == own.barber and rest.has_started and now < rest.at + rest.minutes)
  }

  needs_by_place(shop, now)
  nothing_is_under_way(slots, own, day)
}

proof fn nothing_is_under_way(slots: [Slot], own: Slot, day: Day) {
  require is_forecast(slots, day) and slots.has(own) and own.start == day.now
  require day.need(own.job) is some(need) and need.rank.round >= turns.diary
  require every job: Job {
    if day.need(job) is some(need) { need.rank.round >= turns.diary or need.ready == day.now }
  }

  require every slot in slots { slot.start < slot.end }
  claim every job: Job {
    if day.need(job) is some(need) and need.barber == own.barber and need.work is :minutes(_) {
      need.rank.round >= turns.diary
    }
  }

  if slots.find_where(slot => slot.barber == own.barber) is some(at) {
    first = slots[at]
    prove turns.is_free(slots[..at], first.barber, day.now, day.now + first.end - first.start)
    prove day.need(first.job) is some(need) and need.rank.round >= turns.diary
    prove every job: Job {
      if day.need(job) is some(need) and need.barber == own.barber and need.work is :minutes(_) {
        takes(day.team, need, own.barber) is not none and day.is_due(job)
      }
    }
  }
}

// This is why a chair has at most one customer whose turn has come.
proof fn no_two_start_together(shop: Shop, slots: [Slot], now: Minute) {
  require is_forecast(slots, day_of(shop, now))
  claim every a in slots {
    every b in slots { a == b or (a.barber, a.start) != (b.barber, b.start) }
  }

  // Every job takes some time, so two that started together would clash.
  prove every slot in slots { slot.start < slot.end }
}
