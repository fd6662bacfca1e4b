part of intake

// The proofs of what a booking promises.
import ../turns { day_of, is_forecast, takes }
import ./changes { needs_by_card }

// Whoever had a slot still has one, and a booking that a barber could serve gets its own.
proof fn all_have_slots(
  shop: Shop,
  after: Shop,
  id: Int,
  order: Order,
  now: Minute,
  before: [Slot],
  slots: [Slot],
) {
  spec (was, day) = (day_of(shop, now), day_of(after, now))

  require is_forecast(before, was)
    and is_forecast(slots, day)
    and has_placed(shop, after, id, order)
  require order.appointment is some(at) and at >= now
  require not shop.team.choices(order.service, order.wanted).is_empty()

  claim every slot in before {
    any other in slots { other.job == slot.job }
  }

  claim slot_of(slots, id) is some(own) and order.appointment is some(at) and own.start >= at

  needs_by_card(was, day)
  barber = shop.team.choices(order.service, order.wanted)[0].barber
  prove day.need(:cut(id)) is some(need) and takes(day.team, need, barber) is not none
  prove day.is_due(:cut(id))
  prove every slot in before {
    slot.job == :cut(id)
      or day.need(slot.job) is some(need) and takes(day.team, need, slot.barber) is not none
  }

  prove every slot in before { day.is_due(slot.job) }
}
