// Which appointment an empty chair could start ahead of its time.
import ./card { Card }
import ./forecast { forecast, slot_of }
import ./overtime { keeps_nobody_later, kept_later }
import ./planner { Minute, Slot }
import ./shop { Shop }
import ./suggestions { seat_as_suggested }

// Of those who are early for this barber, the one who's planned soonest and would cost nothing. The
// chair has to be empty.
pub fn early_for(shop: Shop, barber: Int, slots: [Slot], now: Minute) -> Card? {
  claim is_first_early(result, shop, barber, slots, now)

  early =
    shop.cards.filter(card => card.is_early(now) and slot_of(slots, card.id)?.barber == barber)
  in_order = early.sorted_by(card => slot_of(slots, card.id)?.start else now)
  prove every card in in_order {
    shop.cards.has(card) and is_early_for(card, barber, slots, now)
  }

  prove every card in shop.cards {
    if is_early_for(card, barber, slots, now) {
      any same in in_order { identical(same, card) }
    }
  }

  in_order.first_where(card => costs_nothing(shop, card.id, barber, now))
}

// Whether they're in the shop before their booked time, and are planned with this barber.
pub spec fn is_early_for(card: Card, barber: Int, slots: [Slot], now: Minute) -> Bool {
  card.stage is :waiting
    and (card.order.appointment is some(at) and now < at)
    and (slot_of(slots, card.id) is some(slot) and slot.barber == barber)
}

// Whether `first` could start early at no cost, and nobody who's planned sooner could. It's none
// just when nobody could.
pub spec fn is_first_early(
  first: Card?,
  shop: Shop,
  barber: Int,
  slots: [Slot],
  now: Minute,
) -> Bool {
  (if first is some(card) {
    shop.cards.has(card)
      and is_early_for(card, barber, slots, now)
      and costs_nothing(shop, card.id, barber, now)
  })
    and every other in shop.cards {
      if is_early_for(other, barber, slots, now) and costs_nothing(shop, other.id, barber, now) {
        first is some(card)
          and slot_of(slots, card.id) is some(own)
          and slot_of(slots, other.id) is some(slot)
          and own.start <= slot.start
      }
    }
}

// It isn't enough that the cut fits the gap. Whoever moves up into the time that it frees may take
// another's gap, so the forecasts are compared.
fn costs_nothing(shop: Shop, id: Int, barber: Int, now: Minute) -> Bool {
  claim result == is_no_worse(shop, with_early_start(shop, id, barber, now), now)

  (before, after) = (forecast(shop, now), forecast(with_early_start(shop, id, barber, now), now))
  before.all(was => after.any(slot => slot.job == was.job and slot.start <= was.start))
    and kept_later(shop.team, before, shop.team, after, now).is_empty()
}

pub fn with_early_start(shop: Shop, id: Int, barber: Int, now: Minute) -> Shop {
  var after = copy shop
  seat_as_suggested(edit after, id, barber, now) catch _ {
    panic("whoever is planned with a barber can sit in their empty chair")
  }

  after
}

// Whether every customer and break still has a slot that's no later, and no barber is kept later.
pub spec fn is_no_worse(before: Shop, after: Shop, now: Minute) -> Bool {
  (every was in forecast(before, now) {
    any slot in forecast(after, now) { slot.job == was.job and slot.start <= was.start }
  }) and keeps_nobody_later(before.team, forecast(before, now), forecast(after, now), now)
}
