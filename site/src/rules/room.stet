part of intake

// Making room for a booking, by choosing the barbers who are penciled in for those who take anyone.
import ./planner { Choice }

data Booking { id: Int, order: Order, at: Minute }

// The appointment with this id goes to another barber.
data Move { id: Int, barber: Int }

// A barber for the booking, and the appointment that gives way to it, if one does.
data Way { barber: Int, move: Move? }

// Follows the first of the ways that fit with the fewest customers moved, if there is one. `shop`
// has the booking already, and `before` is the forecast from when it didn't.
fn make_room(edit shop: Shop, booking: Booking, before: [Slot], now: Minute) {
  claim only_pencils_differ(old shop.cards, shop.cards)

  // Otherwise someone would drift to a barber who's listed earlier, as soon as that one was free.
  pencil_in_all(edit shop, before)

  var best: Way? = none, fewest = Int.max_value()
  for way in ways_to_try(shop, booking, before) {
    moved = customers_moved(shop, booking, way, before, now) else continue
    if moved < fewest { (best, fewest) = (way, moved) }
    if moved == 0 { break }
  }

  if best is some(way) { follow(edit shop, booking, way) }
  pencil_in_all(edit shop, forecast(shop, now))
}

spec fn only_pencils_differ(before: [Card], after: [Card]) -> Bool {
  before.size == after.size and every at, card in before {
    identical(after[at], Card { ..card, penciled: after[at].penciled })
  }
}

fn pencil_in_all(edit shop: Shop, slots: [Slot]) {
  claim only_pencils_differ(old shop.cards, shop.cards)

  for slot in slots {
    if slot.job is :cut(id) { shop.pencil_in(id, slot.barber) }
  }
}

fn follow(edit shop: Shop, booking: Booking, way: Way) {
  shop.pencil_in(booking.id, way.barber)
  if way.move is some(move) { shop.pencil_in(move.id, move.barber) }
}

// Returns none if the booking doesn't fit that way. The forecast may move others of its own accord,
// and they count too, unless they were running late and gain by it.
fn customers_moved(shop: Shop, booking: Booking, way: Way, before: [Slot], now: Minute) -> Int? {
  var tried = copy shop
  follow(edit tried, booking, way)
  after = forecast(tried, now)
  if slot_of(after, booking.id)?.barber != way.barber { return none }
  if find_clash(tried, booking.id, booking.at, before, after) is not none { return none }
  shifts(tried, booking.id, before, after)
    .count(it => it.slot.barber != it.was.barber and it.slot.start == it.was.start)
}

// In the order of the barbers.
fn ways_to_try(shop: Shop, booking: Booking, before: [Slot]) -> List<Way> {
  var ways = List<Way>()
  for choice in shop.team.choices(booking.order.service, booking.order.wanted) {
    ways.push(Way { barber: choice.barber, move: none })
    for move in moves_to_try(shop, booking, choice, before) {
      ways.push(Way { barber: choice.barber, move })
    }
  }

  ways
}

// Each move costs a forecast, while a time is being typed, so this leaves out those that can't
// help.
fn moves_to_try(shop: Shop, booking: Booking, choice: Choice, before: [Slot]) -> List<Move> {
  others = other_appointments(shop, booking.id)
  on_time = others.filter_map(card => {
    slot = try slot_of(before, card.id)
    if slot.start == card.order.appointment { slot } else { none }
  })

  // Someone who's out past their appointment leaves a gap that a break can be pushed out of, and
  // then a move from anywhere might help.
  has_gap = others.any(
    card => card.stage is :stepped_out(back_by)
      and card.order.appointment is some(at)
      and back_by > at
  )

  var moves = List<Move>()
  for card in others.filter(it => it.is_movable()) {
    slot = slot_of(before, card.id) else continue
    if not has_gap and not could_be_in_the_way(slot, booking, choice, on_time) { continue }
    for other in shop.team.choices(card.order.service, none) {
      end = slot.start + other.minutes
      is_taken =
        on_time.any(it => it.barber == other.barber and it.start < end and slot.start < it.end)
      if other.barber != slot.barber and not is_taken {
        moves.push(Move { id: card.id, barber: other.barber })
      }
    }
  }

  moves
}

// An appointment that's on time has to stay put, and so shields the booking from what's beyond it.
fn could_be_in_the_way(slot: Slot, booking: Booking, choice: Choice, on_time: [Slot]) -> Bool {
  (from, to) = (min(slot.end, booking.at + choice.minutes), max(slot.start, booking.at))
  slot.barber == choice.barber
    and not on_time.any(it => it.barber == choice.barber and from <= it.start and it.end <= to)
}
