part of intake

// The proof that a booking which fits with a barber by name fits with anyone. The way that made
// room is tried for anyone too, and gives the same forecast.

// Whether the slots are the forecast once one of the ways has been followed.
spec fn follows_a_way(
  slots: [Slot],
  ways: [Way],
  placed: Shop,
  id: Int,
  before: [Slot],
  now: Minute,
) -> Bool {
  opaque

  any way in ways {
    is_forecast(slots, followed_day(penciled_day(day_of(placed, now), before), id, way))
  }
}

// With a barber by name, following no way is the same as following the one that moves nobody.
proof fn barber_follows_a_way(
  slots: [Slot],
  ways: [Way],
  placed: Shop,
  id: Int,
  barber: Int,
  before: [Slot],
  now: Minute,
) {
  spec day = penciled_day(day_of(placed, now), before)

  require ways.has(Way { barber, move: none })
  require every card in placed.cards { card.id != id or card.order.wanted == barber }
  require is_forecast(slots, day)
    or any way in ways { is_forecast(slots, followed_day(day, id, way)) }

  claim follows_a_way(slots, ways, placed, id, before, now)
}

// Whether the shops differ only in that the card with this id takes anyone in `open`.
spec fn differ_in_barber(placed: Shop, open: Shop, id: Int, order: Order) -> Bool {
  identical(open.team, placed.team)
    and identical(open.breaks, placed.breaks)
    and open.cards.size == placed.cards.size
    and every at, card in placed.cards {
      if card.id == id {
        card.is_pending()
          and card.order == order
          and (open.cards[at].id, open.cards[at].stage) == (id, card.stage)
          and open.cards[at].order == Order { ..order, wanted: none }
      } else {
        identical(open.cards[at], card)
      }
    }
}

// Whether the slots have the booking on time with its barber, and nobody else later.
spec fn fits_by_name(
  slots: [Slot],
  placed: Shop,
  open: Shop,
  booking: Booking,
  order: Order,
  before: [Slot],
) -> Bool {
  order.appointment == booking.at
    and differ_in_barber(placed, open, booking.id, order)
    and is_clash_free(open.cards, booking.id, booking.at, before, slots)
    and slot_of(slots, booking.id)?.start == booking.at
}

proof fn anyone_has_way(
  ways: [Way],
  more: [Way],
  placed: Shop,
  open: Shop,
  booking: Booking,
  order: Order,
  now: Minute,
  before: [Slot],
  slots: List<Slot>,
) {
  require follows_a_way(slots, ways, placed, booking.id, before, now)
  require every way in ways { more.has(way) and order.wanted == way.barber }
  require fits_by_name(slots, placed, open, booking, order, before)
  claim has_way(more, open, booking, before, now)

  day = penciled_day(day_of(placed, now), before)
  if ways.first_where(way => is_forecast(slots, followed_day(day, booking.id, way))) is some(way) {
    anyone_has_room(way, placed, open, booking, order, now, before, slots)
  }
}

proof fn anyone_has_room(
  way: Way,
  placed: Shop,
  open: Shop,
  booking: Booking,
  order: Order,
  now: Minute,
  before: [Slot],
  slots: List<Slot>,
) {
  spec was = followed_day(penciled_day(day_of(placed, now), before), booking.id, way)
  spec penciled = penciled_day(day_of(open, now), before)

  require is_forecast(slots, was)
  require order.wanted == way.barber and fits_by_name(slots, placed, open, booking, order, before)

  claim has_room(penciled, booking, way, before)

  day = followed_day(penciled, booking.id, way)
  own = Job.cut(booking.id)
  prove every at, card in placed.cards {
    was.cards[at].id == card.id and day.cards[at].id == card.id
  }

  prove every at, card in placed.cards {
    card.id == booking.id or identical(day.cards[at], was.cards[at])
  }

  needs_by_card(was, day)
  prove every job: Job { job == own or day.need(job) == was.need(job) }
  prove was.need(own) is some(need)
    and need.barber == way.barber
    and need.ready >= booking.at
    and day.need(own) == turns.Need { ..need, barber: none, penciled: way.barber }
  prove every slot in slots { keeps_need(slot, was, day) }
  forecast_stays(slots, was, day)
  prove fits_in(slots, penciled, booking, way, before)
  room_shows_in(slots, penciled, booking, way, before)
}
