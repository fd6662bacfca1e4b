part of advice

// The proofs of promises.stet.
import ../planner { Job }
import ../turns { is_forecast }
import ./changes { forecast_stays, forecasts_agree, needs_by_card }

proof fn newcomer_goes_last(
  shop: Shop,
  after: Shop,
  order: Order,
  now: Minute,
  slots: [Slot],
  slot: Slot,
  again: [Slot],
) {
  spec (was, day) = (day_of(shop, now), day_of(after, now))

  require is_forecast(slots, was) and is_forecast(again, day)
  require identical(after.team, shop.team) and identical(after.breaks, shop.breaks)
  require slot.job is :cut(id)
    and identical(after.cards, shop.cards + [Card { id, order, stage: :waiting, added: now }])
  require order.appointment is none
  require is_turn(slot, walk_in_need(shop, order.service, order.wanted, now), shop.team, slots)

  claim again == slots + [slot]

  needs_by_card(was, day)
  prove day.need(slot.job) == walk_in_need(shop, order.service, order.wanted, now)
  prove every job: Job { job == slot.job or day.need(job) == was.need(job) }
  prove every other in slots {
    other.job != slot.job and day.goes_before(other.job, slot.job)
  }

  prove is_forecast(slots + [slot], day)
  forecasts_agree(again, slots + [slot], day)
}

proof fn quotes_are_ignored(shop: Shop, after: Shop, now: Minute, slots: [Slot], again: [Slot]) {
  spec (was, day) = (day_of(shop, now), day_of(after, now))

  require is_forecast(slots, was) and is_forecast(again, day)
  require only_quotes_differ(shop, after)

  claim again == slots

  needs_by_card(was, day)
  prove every job: Job { day.need(job) == was.need(job) }
  forecast_stays(slots, was, day)
  forecasts_agree(again, slots, day)
}
