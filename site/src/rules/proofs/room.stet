part of intake

// The proof that `make_room` finds room whenever one of its ways has some.
import ../planner { Job }
import ../turns { Day }
import ./changes { forecast_stays, forecasts_agree, keeps_need }

spec fn with_pencil(card: Card, id: Int, barber: Int) -> Card {
  if card.id == id and card.is_movable() { Card { ..card, penciled: barber } } else { card }
}

spec fn penciled_by(card: Card, slots: [Slot]) -> Card {
  slot = slots.last_where(it => it.job == :cut(card.id)) else return card
  with_pencil(card, card.id, slot.barber)
}

spec fn following(card: Card, id: Int, way: Way) -> Card {
  moved = if way.move is some(move) { with_pencil(card, move.id, move.barber) } else { card }
  with_pencil(moved, id, way.barber)
}

spec fn penciled_day(day: Day, slots: [Slot]) -> Day {
  Day { ..day, cards: day.cards.map(card => penciled_by(card, slots)) }
}

spec fn followed_day(day: Day, id: Int, way: Way) -> Day {
  Day { ..day, cards: day.cards.map(card => following(card, id, way)) }
}

// Whether the booking fits in these slots, with the way's barber.
spec fn fits_in(slots: [Slot], day: Day, booking: Booking, way: Way, before: [Slot]) -> Bool {
  slot_of(slots, booking.id)?.barber == way.barber
    and is_clash_free(day.cards, booking.id, booking.at, before, slots)
}

// Whether the booking fits once the way has been followed. `day` has everyone penciled in.
spec fn has_room(day: Day, booking: Booking, way: Way, before: [Slot]) -> Bool {
  opaque

  every slots: List<Slot> {
    if is_forecast(slots, followed_day(day, booking.id, way)) {
      fits_in(slots, day, booking, way, before)
    }
  }
}

// Whether one of the ways has room. `placed` is the shop with the order on its card.
spec fn has_way(ways: [Way], placed: Shop, booking: Booking, before: [Slot], now: Minute) -> Bool {
  opaque

  any way in ways {
    has_room(penciled_day(day_of(placed, now), before), booking, way, before)
  }
}

proof fn room_shows_in(slots: List<Slot>, day: Day, booking: Booking, way: Way, before: [Slot]) {
  require is_forecast(slots, followed_day(day, booking.id, way))
  claim has_room(day, booking, way, before) == fits_in(slots, day, booking, way, before)

  prove every other: List<Slot> {
    if is_forecast(other, followed_day(day, booking.id, way)) { other == slots }
  } by {
    forecasts_agree(other, slots, followed_day(day, booking.id, way))
  }
}

// Penciling in the barbers of a forecast doesn't change it.
proof fn pencils_keep_forecast(shop: Shop, after: Shop, now: Minute, slots: [Slot]) {
  spec (was, day) = (day_of(shop, now), day_of(after, now))

  require is_forecast(slots, was) and identical(day, penciled_day(was, slots))

  claim is_forecast(slots, day)

  jobs_are_distinct(slots, was)
  prove every slot in slots { keeps_need(slot, was, day) }
  forecast_stays(slots, was, day)
}
