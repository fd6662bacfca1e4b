part of quotes

// The proofs of promises/quotes.stet.
import ../late { Settled, has_settled }
import ../planner { Job }
import ../turns { day_of, is_forecast }
import ./changes { forecasts_agree }
import ./settling { alike_days_settle_alike, same_needs_are_alike }

proof fn newcomer_goes_last(
  shop: Shop,
  after: Shop,
  order: Order,
  now: Minute,
  before: Settled,
  slot: Slot,
  again: Settled,
) {
  spec (was, day, slots) = (day_of(before.shop, now), day_of(again.shop, now), before.slots)

  require has_settled(before, shop, now) and has_settled(again, after, now)
  require identical(after.team, shop.team) and identical(after.breaks, shop.breaks)
  require slot.job is :cut(id)
    and identical(after.cards, shop.cards + [Card { id, order, stage: :waiting, added: now }])
  require order.appointment is none
  require is_turn(slot, walk_in_need(shop, order.service, order.wanted, now), shop.team, slots)

  claim again.slots == slots + [slot]
  claim every other in slots { other.job != slot.job }

  (first, second) = (day_of(shop, now), day_of(after, now))
  prove second.need(slot.job) == walk_in_need(shop, order.service, order.wanted, now)
  same_needs_are_alike(shop, after, before, now)
  alike_days_settle_alike(first, was, slots, second, day, again.slots)
  prove every job: Job { job == slot.job or day.need(job) == was.need(job) }
  prove every other in slots {
    other.job != slot.job and day.goes_before(other.job, slot.job)
  }

  // The old slots and the quote are a forecast for the new day, which has only one.
  prove is_forecast(slots + [slot], day)
  forecasts_agree(again.slots, slots + [slot], day)
}

proof fn quotes_are_ignored(shop: Shop, after: Shop, now: Minute, before: Settled, again: Settled) {
  spec (was, day) = (day_of(before.shop, now), day_of(again.shop, now))

  require has_settled(before, shop, now) and has_settled(again, after, now)
  require only_quotes_differ(shop, after)

  claim again.slots == before.slots

  (first, second) = (day_of(shop, now), day_of(after, now))
  prove every job: Job { second.need(job) == first.need(job) }
  alike_days_settle_alike(first, was, before.slots, second, day, again.slots)
  prove every job: Job { day.need(job) == was.need(job) }
  forecasts_agree(again.slots, before.slots, day)
}
