part of advice

// The proofs of promises.stet.
import ../planner { Job }
import ../turns { is_forecast, need_of_card, takes }
import ./changes { forecast_stays, forecasts_agree, gap_is_filled, leaves_room, needs_by_card }

proof fn newcomer_goes_last(
  shop: Shop,
  after: Shop,
  order: Order,
  now: Minute,
  slots: [Slot],
  slot: Slot,
  again: [Slot],
) {
  spec (was, day) = (day_of(shop, now), day_of(after, now))

  require is_forecast(slots, was) and is_forecast(again, day)
  require identical(after.team, shop.team) and identical(after.breaks, shop.breaks)
  require slot.job is :cut(id)
    and identical(after.cards, shop.cards + [Card { id, order, stage: :waiting, added: now }])
  require order.appointment is none
  require is_turn(slot, walk_in_need(shop, order.service, order.wanted, now), shop.team, slots)

  claim again == slots + [slot]

  needs_by_card(was, day)
  prove day.need(slot.job) == walk_in_need(shop, order.service, order.wanted, now)
  prove every job: Job { job == slot.job or day.need(job) == was.need(job) }
  prove every other in slots {
    other.job != slot.job and day.goes_before(other.job, slot.job)
  }

  prove is_forecast(slots + [slot], day)
  forecasts_agree(again, slots + [slot], day)
}

proof fn quotes_are_ignored(shop: Shop, after: Shop, now: Minute, slots: [Slot], again: [Slot]) {
  spec (was, day) = (day_of(shop, now), day_of(after, now))

  require is_forecast(slots, was) and is_forecast(again, day)
  require only_quotes_differ(shop, after)

  claim again == slots

  needs_by_card(was, day)
  prove every job: Job { day.need(job) == was.need(job) }
  forecast_stays(slots, was, day)
  forecasts_agree(again, slots, day)
}

proof fn anyone_gets_next_turn(
  shop: Shop,
  after: Shop,
  place: Size,
  now: Minute,
  slots: [Slot],
  turn: Size,
  flexible: Card,
  best: Slot,
  again: [Slot],
) {
  spec (was, day) = (day_of(shop, now), day_of(after, now))

  require is_forecast(slots, was)
    and is_forecast(again, day)
    and has_taken_anyone(shop, after, place)
  require turn < slots.size
    and slots[turn].job == :cut(shop.cards[place].id)
    and best.job == slots[turn].job
  require identical(flexible, Card { ..shop.cards[place], order: after.cards[place].order })
  require if turns.has_place(flexible, now)
      and need_of_card(flexible, place, shop.team, now) is some(need) {
    is_turn(best, need, shop.team, slots[..turn])
  }

  claim best.start <= slots[turn].start
  claim again.has(best) and every slot in again { slot.job != best.job or slot == best }
  claim every slot in slots[..turn] { again.has(slot) }

  needs_by_card(was, day)
  prove every job: Job { job == best.job or day.need(job) == was.need(job) }
  prove was.need(best.job) is some(need) and day.need(best.job) == Need { ..need, barber: none }
  prove leaves_room(best, turn, slots, was, day)
  filter_all(slots[..turn], slot => day.goes_before(slot.job, best.job))
  gap_is_filled(best, turn, slots, was, again, day)
}

proof fn anyone_costs_nobody_their_time(
  shop: Shop,
  after: Shop,
  place: Size,
  now: Minute,
  slots: [Slot],
  again: [Slot],
) {
  spec (was, day) = (day_of(shop, now), day_of(after, now))

  require is_forecast(slots, was)
    and is_forecast(again, day)
    and has_taken_anyone(shop, after, place)

  claim every slot in slots {
    any other in again { other.job == slot.job }
  }

  needs_by_card(was, day)
  prove every slot in slots {
    day.need(slot.job) is some(need) and takes(day.team, need, slot.barber) is not none
  }

  prove every slot in slots { day.is_due(slot.job) }
}
