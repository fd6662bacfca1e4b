// Which appointment an empty chair could start ahead of its time.
import ./advice { seat_as_suggested }
import ./card { Card }
import ./forecast { forecast, slot_of }
import ./late { settle }
import ./overtime { kept_later }
import ./planner { Minute, Slot }
import ./shop { Shop }

// Of those who are early for this barber, the one who's planned soonest and would cost nothing. The
// chair has to be empty.
pub fn early_for(shop: Shop, barber: Int, slots: [Slot], now: Minute) -> Card? {
  shop.cards
    .filter(card => card.is_early(now) and slot_of(slots, card.id)?.barber == barber)
    .sorted_by(card => slot_of(slots, card.id)?.start else now)
    .first_where(card => costs_nothing(shop, card.id, barber, now))
}

// It isn't enough that the cut fits the gap. Whoever moves up into the time that it frees may take
// another's gap, so the forecasts are compared.
fn costs_nothing(shop: Shop, id: Int, barber: Int, now: Minute) -> Bool {
  before = settle(shop, now)
  var seated = copy shop
  seat_as_suggested(edit seated, before, id, barber, now) catch _ {
    panic("whoever is planned with a barber can sit in their empty chair")
  }

  after = forecast(seated, now)
  before.slots.all(was => after.any(slot => slot.job == was.job and slot.start <= was.start))
    and kept_later(shop.team, before.slots, shop.team, after, now).is_empty()
}
