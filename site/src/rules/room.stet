part of intake

// Making room for a booking, by choosing the barbers who are penciled in for those who take anyone.
import ./planner { Choice }

data Booking { id: Int, at: Minute }

// The appointment with this id goes to another barber.
data Move { id: Int, barber: Int }

// A barber for the booking, and the appointment that gives way to it, if one does.
data Way { barber: Int, move: Move? }

// Follows the first of the ways that fit with the fewest customers moved, if there is one, and
// returns the new forecast. `shop` has the booking already, and `before` is the forecast from when
// it didn't.
fn make_room(
  edit shop: Shop,
  booking: Booking,
  ways: [Way],
  before: [Slot],
  now: Minute,
) -> List<Slot> {
  spec day = penciled_day(day_of(old shop, now), before)
  claim only_pencils_differ(old shop, shop)
  claim is_forecast(result, day_of(shop, now))
  claim forecast(shop, now) returns _ and identical(forecast(shop, now), result)
  claim if any way in ways { has_room(day, booking, way, before) } {
    is_clash_free(shop.cards, booking.id, booking.at, before, result)
  }

  claim is_forecast(result, day)
    or any way in ways { is_forecast(result, followed_day(day, booking.id, way)) }

  // Otherwise someone would drift to a barber who's listed earlier, as soon as that one was free.
  pencil_in_all(edit shop, before)

  var best: Way? = none, fewest = Int.max_value()
  for tried, way in ways {
    invariant if best is some(found) {
      ways.has(found) and has_room(day, booking, found, before)
    } else {
      fewest == Int.max_value()
        and every other in ways[..tried] { not has_room(day, booking, other, before) }
    }

    moved = customers_moved(shop, booking, way, before, now) else continue
    if moved < fewest { (best, fewest) = (way, moved) }
    if moved == 0 { break }
  }

  if best is some(way) { follow(edit shop, booking, way) }
  slots = forecast(shop, now)
  proof if best is some(way) { room_shows_in(slots, day, booking, way, before) }

  spec chosen = shop
  pencil_in_all(edit shop, slots)
  proof pencils_keep_forecast(chosen, shop, now, slots)
  again = forecast(shop, now)
  proof forecasts_agree(slots, again, day_of(shop, now))
  again
}

spec fn only_pencils_differ(before: Shop, after: Shop) -> Bool {
  identical(after.team, before.team)
    and identical(after.breaks, before.breaks)
    and before.cards.size == after.cards.size
    and every at, card in before.cards {
      identical(after.cards[at], Card { ..card, penciled: after.cards[at].penciled })
    }
}

fn pencil_in_all(edit shop: Shop, slots: [Slot]) {
  claim only_pencils_differ(old shop, shop)
  claim identical(shop.cards, (old shop).cards.map(card => penciled_by(card, slots)))

  for slot in slots {
    invariant only_pencils_differ(old shop, shop)

    if slot.job is :cut(id) { shop.pencil_in(id, slot.barber) }
  }
}

fn follow(edit shop: Shop, booking: Booking, way: Way) {
  claim only_pencils_differ(old shop, shop)
  claim identical(shop.cards, (old shop).cards.map(card => following(card, booking.id, way)))

  if way.move is some(move) { shop.pencil_in(move.id, move.barber) }
  shop.pencil_in(booking.id, way.barber)
}

// Returns none if the booking doesn't fit that way. The forecast may move others of its own accord,
// and they count too, unless they were running late and gain by it.
fn customers_moved(shop: Shop, booking: Booking, way: Way, before: [Slot], now: Minute) -> Int? {
  claim (result is not none) == has_room(day_of(shop, now), booking, way, before)
  claim if result is some(count) { count <= shop.cards.size }

  var tried = copy shop
  follow(edit tried, booking, way)
  after = forecast(tried, now)
  proof room_shows_in(after, day_of(shop, now), booking, way, before)
  if slot_of(after, booking.id)?.barber != way.barber { return none }
  if find_clash(tried, booking.id, booking.at, before, after) is not none { return none }
  shifts(tried, booking.id, before, after)
    .count(it => it.slot.barber != it.was.barber and it.slot.start == it.was.start)
}

// In the order of the barbers. `shop` doesn't have the booking yet, so a barber's ways are the same
// whether or not they're asked for by name.
fn ways_to_try(
  shop: Shop,
  booking: Booking,
  order: Order,
  before: [Slot],
  now: Minute,
) -> List<Way> {
  spec choices = shop.team.choices(order.service, order.wanted)
  spec first_drawn = drawn_by_edit(shop, booking, before, now)
  claim every choice in choices { result.has(Way { barber: choice.barber, move: none }) }
  claim every choice in choices {
    every way in ways_with(shop, booking, choice, before, first_drawn) { result.has(way) }
  }

  claim every way in result {
    any choice in choices {
      choice.barber == way.barber and ways_with(shop, booking, choice, before, first_drawn).has(way)
    }
  }

  drawn = drawn_by_edit(shop, booking, before, now)
  shop.team.choices(order.service, order.wanted)
    .flat_map(choice => ways_with(shop, booking, choice, before, drawn))
}

fn ways_with(
  shop: Shop,
  booking: Booking,
  choice: Choice,
  before: [Slot],
  drawn: Shift?,
) -> List<Way> {
  claim result.has(Way { barber: choice.barber, move: none })
  claim every way in result { way.barber == choice.barber }

  moves = moves_to_try(shop, booking, choice, before, drawn)
  [Way { barber: choice.barber, move: none }]
    + moves.map(move => Way { barber: choice.barber, move })
}

// An edited booking leaves its old slot, which can draw someone who's running late over from
// another barber, and so into its way. This is the first whom it draws.
fn drawn_by_edit(shop: Shop, booking: Booking, before: [Slot], now: Minute) -> Shift? {
  var without = copy shop
  without.remove(booking.id) catch _ { return none }  // A new booking leaves no slot.
  pencil_in_all(edit without, before)
  shifts(without, booking.id, before, forecast(without, now))
    .filter(it => it.slot.barber != it.was.barber and it.slot.start < it.was.start)
    .min_by(it => it.was.start)
}

// Each move costs a forecast, while a time is being typed, so this leaves out those that can't
// help.
fn moves_to_try(
  shop: Shop,
  booking: Booking,
  choice: Choice,
  before: [Slot],
  drawn: Shift?,
) -> List<Move> {
  others = other_appointments(shop, booking.id)
  on_time = others.filter_map(card => {
    slot = try slot_of(before, card.id)
    if slot.start == card.order.appointment { slot } else { none }
  })

  // Someone who's out past their appointment leaves a gap that a break can be pushed out of, and
  // then a move from anywhere might help.
  has_gap = others.any(
    card => card.stage is :stepped_out(back_by)
      and card.order.appointment is some(at)
      and back_by > at
  )

  wish = Slot {
    job: :cut(booking.id),
    barber: choice.barber,
    start: booking.at,
    end: booking.at + choice.minutes,
  }

  // If someone who's on time is there already, the one move has to be theirs.
  is_blocked = on_time.any(it => overlap(it, wish))
  var moves = List<Move>()
  for card in others.filter(it => it.is_movable()) {
    slot = slot_of(before, card.id) else continue
    is_in_the_way = has_gap or could_be_in_the_way(slot, wish, on_time)
    is_ahead_of_drawn = not is_blocked and drawn is some(shift) and slot.start <= shift.was.start
    if not is_in_the_way and not is_ahead_of_drawn { continue }
    for other in shop.team.choices(card.order.service, none) {
      moved = Slot { ..slot, barber: other.barber, end: slot.start + other.minutes }
      if other.barber == slot.barber or on_time.any(it => overlap(it, moved)) { continue }
      if is_in_the_way or (drawn is some(shift) and could_prevent(shift, slot, moved, on_time)) {
        moves.push(Move { id: card.id, barber: other.barber })
      }
    }
  }

  moves
}

fn overlap(a: Slot, b: Slot) -> Bool {
  a.barber == b.barber and a.start < b.end and b.start < a.end
}

// An appointment that's on time has to stay put, and so shields `other` from what's beyond it.
fn could_be_in_the_way(slot: Slot, other: Slot, on_time: [Slot]) -> Bool {
  (from, to) = (min(slot.end, other.end), max(slot.start, other.start))
  slot.barber == other.barber
    and not on_time.any(it => it.barber == other.barber and from <= it.start and it.end <= to)
}

// Whether a move might free the drawn customer's own barber, or fill the one they'd go to.
fn could_prevent(drawn: Shift, from: Slot, to: Slot, on_time: [Slot]) -> Bool {
  could_be_in_the_way(from, drawn.was, on_time) or could_be_in_the_way(to, drawn.slot, on_time)
}
