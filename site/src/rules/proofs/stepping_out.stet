part of stepping_out

// The proof of promises/stepping_out.stet.
import ../late { Settled, has_settled }
import ../planner { Job }
import ../turns { Need, day_of }
import ./changes { forecast_stays, forecasts_agree, jobs_are_distinct, keeps_need, needs_by_card }
import ./leaving { needs_are_sound }
import ./settling { alike_days_settle_alike, settling_pencils_in }

proof fn stepping_out_keeps_slots(
  shop: Shop,
  after: Shop,
  place: Size,
  back_by: Minute,
  now: Minute,
  before: Settled,
  own: Slot,
  again: Settled,
) {
  spec (was, day, slots) = (day_of(before.shop, now), day_of(again.shop, now), before.slots)

  require has_settled(before, shop, now) and has_settled(again, after, now)
  require has_gone_to(:stepped_out(back_by), shop, after, place)
  require slots.has(own) and own.job == :cut(shop.cards[place].id) and now <= back_by <= own.start

  claim again.slots == slots

  (first, second) = (day_of(shop, now), day_of(after, now))
  needs_by_card(first, second)
  jobs_are_distinct(slots, was)
  settling_pencils_in(first, was, slots)
  prove every job: Job { job == own.job or second.need(job) == first.need(job) }
  prove first.need(own.job) is some(need)
    and second.need(own.job) is some(later)
    and later == Need { ..need, ready: later.ready }
    and need.ready <= later.ready <= own.start
  alike_days_settle_alike(first, was, slots, second, day, again.slots)
  prove every job: Job { job == own.job or day.need(job) == was.need(job) }
  needs_are_sound(first)
  prove keeps_need(own, was, day)
  forecast_stays(slots, was, day)
  forecasts_agree(again.slots, slots, day)
}
