part of advice

// The proofs of promises.stet.
import ../card { Stage }
import ../planner { Job, is_clear_of }
import ../turns { is_forecast, need_of_card, takes }
import ./changes {
  ahead_of, forecast_stays, forecasts_agree, gap_is_filled, keeps_need, leaves_room, needs_by_card,
  needs_by_place, pins,
}

proof fn newcomer_goes_last(
  shop: Shop,
  after: Shop,
  order: Order,
  now: Minute,
  slots: [Slot],
  slot: Slot,
  again: [Slot],
) {
  spec (was, day) = (day_of(shop, now), day_of(after, now))

  require is_forecast(slots, was) and is_forecast(again, day)
  require identical(after.team, shop.team) and identical(after.breaks, shop.breaks)
  require slot.job is :cut(id)
    and identical(after.cards, shop.cards + [Card { id, order, stage: :waiting, added: now }])
  require order.appointment is none
  require is_turn(slot, walk_in_need(shop, order.service, order.wanted, now), shop.team, slots)

  claim again == slots + [slot]

  prove day.need(slot.job) == walk_in_need(shop, order.service, order.wanted, now)
  prove every job: Job { job == slot.job or day.need(job) == was.need(job) }
  prove every other in slots {
    other.job != slot.job and day.goes_before(other.job, slot.job)
  }

  // The old slots and the quote are a forecast for the new day, which has only one.
  prove is_forecast(slots + [slot], day)
  forecasts_agree(again, slots + [slot], day)
}

proof fn quotes_are_ignored(shop: Shop, after: Shop, now: Minute, slots: [Slot], again: [Slot]) {
  spec (was, day) = (day_of(shop, now), day_of(after, now))

  require is_forecast(slots, was) and is_forecast(again, day)
  require only_quotes_differ(shop, after)

  claim again == slots

  prove every job: Job { day.need(job) == was.need(job) }
  forecasts_agree(again, slots, day)
}

proof fn anyone_gets_next_turn(
  shop: Shop,
  after: Shop,
  place: Size,
  now: Minute,
  slots: [Slot],
  turn: Size,
  flexible: Card,
  best: Slot,
  again: [Slot],
) {
  spec (was, day) = (day_of(shop, now), day_of(after, now))

  require is_forecast(slots, was)
    and is_forecast(again, day)
    and has_taken_anyone(shop, after, place)
  require turn < slots.size
    and slots[turn].job == :cut(shop.cards[place].id)
    and best.job == slots[turn].job
  require identical(flexible, Card { ..shop.cards[place], order: after.cards[place].order })
  require if turns.has_place(flexible, now)
      and need_of_card(flexible, place, shop.team, now) is some(need) {
    is_turn(best, need, shop.team, slots[..turn])
  }

  claim best.start <= slots[turn].start
  claim again.has(best) and every slot in again { slot.job != best.job or slot == best }
  claim every slot in slots[..turn] { again.has(slot) }

  needs_by_card(was, day)
  prove every job: Job { job == best.job or day.need(job) == was.need(job) }
  prove was.need(best.job) is some(need) and day.need(best.job) == Need { ..need, barber: none }
  prove leaves_room(best, turn, slots, was, day)
  filter_all(slots[..turn], slot => day.goes_before(slot.job, best.job))
  gap_is_filled(best, turn, slots, was, again, day)
}

proof fn anyone_costs_nobody_their_time(
  shop: Shop,
  after: Shop,
  place: Size,
  now: Minute,
  slots: [Slot],
  again: [Slot],
) {
  spec (was, day) = (day_of(shop, now), day_of(after, now))

  require is_forecast(slots, was)
    and is_forecast(again, day)
    and has_taken_anyone(shop, after, place)

  claim every slot in slots {
    any other in again { other.job == slot.job }
  }
}

// Whether the card at `place` has gone from waiting to this stage, and nothing else has changed.
spec fn has_gone_to(stage: Stage, shop: Shop, after: Shop, place: Size) -> Bool {
  place < shop.cards.size
    and shop.cards[place].stage is :waiting
    and identical(after.team, shop.team)
    and identical(after.breaks, shop.breaks)
    and after.cards.size == shop.cards.size
    and every at, card in shop.cards {
      identical(after.cards[at], if at == place { Card { ..card, stage } } else { card })
    }
}

// In the chair, they're planned ahead of those whom they passed, but for the same gap.
proof fn seating_keeps_slots(
  shop: Shop,
  after: Shop,
  place: Size,
  now: Minute,
  slots: [Slot],
  turn: Size,
  again: [Slot],
) {
  spec (was, day) = (day_of(shop, now), day_of(after, now))

  require is_forecast(slots, was) and is_forecast(again, day)
  require turn < slots.size and has_gone_to(:in_chair(slots[turn].barber, now), shop, after, place)
  require slots[turn].job == :cut(shop.cards[place].id) and slots[turn].start == now

  claim every slot in slots { again.has(slot) }

  gap = slots[turn]
  needs_by_card(was, day)
  prove every job: Job { job == gap.job or day.need(job) == was.need(job) }
  prove was.need(gap.job) is some(need) and need.rank.round >= turns.diary
  prove day.need(gap.job) is some(need)
    and pins(need, gap, day.team)
    and need.rank.round == turns.cuts_under_way
  prove every at, slot in slots {
    at == turn or (slot.job != gap.job and is_clear_of(gap, slot.barber, slot.start, slot.end))
  }

  prove leaves_room(gap, slots.size, slots, was, day)
  gap_is_filled(gap, slots.size, slots, was, again, day)
}

proof fn stepping_out_keeps_slots(
  shop: Shop,
  after: Shop,
  place: Size,
  back_by: Minute,
  now: Minute,
  slots: [Slot],
  own: Slot,
  again: [Slot],
) {
  spec (was, day) = (day_of(shop, now), day_of(after, now))

  require is_forecast(slots, was) and is_forecast(again, day)
  require has_gone_to(:stepped_out(back_by), shop, after, place)
  require slots.has(own) and own.job == :cut(shop.cards[place].id) and now <= back_by <= own.start

  claim again == slots

  prove every job: Job { job == own.job or day.need(job) == was.need(job) }
  forecast_stays(slots, was, day)
  forecasts_agree(again, slots, day)
}

// Anything that's under way at a chair would have it from this minute.
proof fn planned_barber_is_free(shop: Shop, place: Size, now: Minute, slots: [Slot], own: Slot) {
  spec day = day_of(shop, now)

  require is_forecast(slots, day)
    and place < shop.cards.size
    and shop.cards[place].stage is :waiting
  require slots.has(own) and own.job == :cut(shop.cards[place].id) and own.start == now

  claim every card in shop.cards { card.chair() != own.barber }
  claim every rest in shop.breaks {
    not (rest.barber == own.barber and rest.has_started and now < rest.at + rest.minutes)
  }

  needs_by_place(shop, now)
  nothing_is_under_way(slots, own, day)
}

proof fn nothing_is_under_way(slots: [Slot], own: Slot, day: turns.Day) {
  require is_forecast(slots, day) and slots.has(own) and own.start == day.now
  require day.need(own.job) is some(need) and need.rank.round >= turns.diary
  require every job: Job {
    if day.need(job) is some(need) { need.rank.round >= turns.diary or need.ready == day.now }
  }

  require every slot in slots { slot.start < slot.end }
  claim every job: Job {
    if day.need(job) is some(need) and need.barber == own.barber and need.work is :minutes(_) {
      need.rank.round >= turns.diary
    }
  }

  if slots.find_where(slot => slot.barber == own.barber) is some(at) {
    first = slots[at]
    prove turns.is_free(slots[..at], first.barber, day.now, day.now + first.end - first.start)
    prove day.need(first.job) is some(need) and need.rank.round >= turns.diary
    prove every job: Job {
      if day.need(job) is some(need) and need.barber == own.barber and need.work is :minutes(_) {
        takes(day.team, need, own.barber) is not none and day.is_due(job)
      }
    }
  }
}
