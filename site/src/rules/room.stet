part of intake

// Making room for a booking, by choosing the barbers who are penciled in for those who take anyone.
import ./cost { later_breaks }
import ./late { move_to, rank_behind }
import ./planner { Choice }

// `editing` is as in `try_order`, and `id` is the id that the card has or will get.
data Booking { id: Int, editing: Int?, at: Minute }

// A barber for the booking, and the new slot of the appointment that gives way to it, if one does.
data Way { barber: Int, move: Slot? }

// The shop once a way has been followed, and how many customers that puts out. It `breaks_hours` if
// it keeps a barber later, or if the booking has any `overtime`.
data Room { settled: Settled, moved: Int, breaks_hours: Bool, overtime: Int }

fn Room.cost(self) -> (Bool, Int, Int) { (@breaks_hours, @overtime, @moved) }

// Follows the first of the ways that fit with the fewest customers moved. If there's none, the
// booking is left to clash.
fn make_room(ways: [Way], before: Settled, booking: Booking, order: Order, now: Minute) -> Settled {
  proved require can_book(before, booking, order, now) and are_ways(ways, before.shop, order)
  claim succeeds
    and has_placed(before.shop, result.shop, booking.id, order)
    and is_at_rest(result, now)
  claim if succeeds {
    cards = result.shop.cards
    fits = is_clash_free(cards, booking.id, booking.at, before.slots, result.slots)
    is_in_hours = minds_hours(before.shop.team, booking.id, before.slots, result.slots, now)
    (if order.wanted is not none and fits and is_in_hours {
      has_way(ways, before, booking, order, now)
    })
      and if terms_for(before, booking.id, order) is :has_slot(was) {
        is_clash_free(cards, booking.id, max(booking.at, was.start), before.slots, result.slots)
      } else {
        (fits and (is_in_hours or terms_for(before, booking.id, order) is :stranded))
          or not has_way(ways, before, booking, order, now)
      }
  }

  if best_room(ways, before, booking, order, now) is some(room) {
    // A booking that takes anyone keeps the barber with whom it was tried.
    placed = with_order(room.settled.shop, booking.id, order, now).0
    after = settle(placed, now)
    proof kept_barber_is_no_later(room.settled, placed, after, booking.id, now)
    proof if not room.breaks_hours {
      kept_barber_stays(room.settled, placed, after, booking.id, now)
    }

    proof order_is_placed(before.shop, room.settled.shop, placed, after.shop, booking.id, order)
    return after
  }

  placed = with_order(before.shop, booking.editing, order, now).0
  after = settle(placed, now)
  proof if terms_for(before, booking.id, order) is :has_slot(_) {
    kept_barber_is_no_later(before, placed, after, booking.id, now)
  }

  after
}

spec fn can_book(before: Settled, booking: Booking, order: Order, now: Minute) -> Bool {
  is_at_rest(before, now)
    and is_valid(before.shop, booking.editing, order, now)
    and booking.id == (booking.editing else before.shop.coming_id())
    and order.appointment == booking.at
    and booking.at >= now
}

// Whether each way has a barber who suits the order, and one who's asked for has a way with no
// move.
spec fn are_ways(ways: [Way], shop: Shop, order: Order) -> Bool {
  (if order.wanted is some(barber) { ways.has(Way { barber, move: none }) }) and every way in ways {
    (order.wanted is none or order.wanted == way.barber)
      and shop.team.pace_of(way.barber, order.service) is not none
  }
}

spec fn has_way(ways: [Way], before: Settled, booking: Booking, order: Order, now: Minute) -> Bool {
  any way in ways {
    try_way(before, booking, Order { ..order, wanted: way.barber }, way.move, now) is some(room)
      and not room.breaks_hours
  }
}

spec fn is_closed(way: Way, before: Settled, booking: Booking, order: Order, now: Minute) -> Bool {
  by_name = Order { ..order, wanted: way.barber }
  try_way(before, booking, by_name, way.move, now) returns _
    and if try_way(before, booking, by_name, way.move, now) is some(room) { room.breaks_hours }
}

// Whether the booking has this order in `after`, is on time, and makes no appointment later.
spec fn is_room(room: Room, before: Settled, booking: Booking, order: Order, now: Minute) -> Bool {
  after = room.settled
  is_at_rest(after, now)
    and room.breaks_hours
      != minds_hours(before.shop.team, booking.id, before.slots, after.slots, now)
    and has_placed(before.shop, after.shop, booking.id, order)
    and slot_of(after.slots, booking.id) is not none
    and is_clash_free(after.shop.cards, booking.id, booking.at, before.slots, after.slots)
}

spec fn is_found(
  room: Room,
  ways: [Way],
  before: Settled,
  booking: Booking,
  order: Order,
  now: Minute,
) -> Bool {
  (if room.breaks_hours {
    terms_for(before, booking.id, order) is :stranded
  } else {
    has_way(ways, before, booking, order, now)
  })
    and any way in ways {
      is_room(room, before, booking, Order { ..order, wanted: way.barber }, now)
    }
}

// Each way is tried with its barber by name, so anyone fits whenever some barber does.
fn best_room(ways: [Way], before: Settled, booking: Booking, order: Order, now: Minute) -> Room? {
  proved require can_book(before, booking, order, now) and are_ways(ways, before.shop, order)
  claim if result is some(room) {
    is_found(room, ways, before, booking, order, now)
  } else {
    terms_for(before, booking.id, order) is :has_slot(_)
      or every way in ways { is_closed(way, before, booking, order, now) }
  }

  terms = terms_for(before, booking.id, order)
  asked_for = before.shop.card(booking.id)?.order.wanted
  in_order = ways.sorted_by(way => way.barber != asked_for)
  var best: Room? = none
  for tried, way in in_order {
    invariant if best is some(found) {
      is_found(found, ways, before, booking, order, now)
    } else {
      terms is :has_slot(_)
        or every other in in_order[..tried] { is_closed(other, before, booking, order, now) }
    }

    room =
      try_way(before, booking, Order { ..order, wanted: way.barber }, way.move, now) else continue
    if not terms.allow(room, before.slots) { continue }
    if room.moved == 0 and not room.breaks_hours { return room }
    if best is some(found) and found.cost() <= room.cost() { continue }
    best = room
  }

  best
}

// Returns none if the booking doesn't fit that way, whatever the hours. The forecast may move
// others of its own accord, and they count too, unless they gain by it.
fn try_way(before: Settled, booking: Booking, order: Order, move: Slot?, now: Minute) -> Room? {
  claim if can_book(before, booking, order, now) and result is some(room) {
    is_room(room, before, booking, order, now)
  }

  claim if move is none and with_order(before.shop, booking.editing, order, now) returns placed {
    after = settle(placed.0, now)
    (result is not none)
        == is_clash_free(after.shop.cards, booking.id, booking.at, before.slots, after.slots)
      and if result is some(room) {
        room.breaks_hours
          != minds_hours(before.shop.team, booking.id, before.slots, after.slots, now)
      }
  }

  var shop = copy before.shop
  if move is some(slot) {
    others = before.slots.filter(it => it.job != :cut(booking.id))
    move_to(edit shop, slot, rank_behind(slot, others, before.shop))
  }

  (placed, _) = with_order(shop, booking.editing, order, now) catch _ { return none }
  after = settle(placed, now)
  proof if can_book(before, booking, order, now) {
    booking_has_slot(before.shop, after, booking.id, order, now)
  }

  if find_clash(after.shop, booking.id, booking.at, before.slots, after.slots) is not none {
    return none
  }

  // Not even a booking moves someone who's late at the cost of a break.
  if move is some(slot)
      and is_late(before.shop, slot)
      and later_breaks(before.slots, after.slots).any(it => it.barber == slot.barber) {
    return none
  }

  team = before.shop.team
  moved = shifts(after.shop, booking.id, before.slots, after.slots).count(it => {
    gets_within_hours = team.overtime(it.was, now) > 0 and team.overtime(it.slot, now) == 0
    it.slot.barber != it.was.barber and it.slot.start == it.was.start and not gets_within_hours
  })

  breaks_hours = clash_with_hours(team, booking.id, before.slots, after.slots, now) is not none
  overtime = slot_of(after.slots, booking.id).map(own => team.overtime(own, now)) else 0
  Room { settled: after, moved, breaks_hours, overtime }
}

fn is_late(shop: Shop, slot: Slot) -> Bool {
  shop.cards.any(card => slot.job == :cut(card.id) and slot.start != card.order.appointment)
}

// In the order of the barbers. A barber's ways are the same whether or not they're asked for by
// name.
fn ways_to_try(before: Settled, booking: Booking, order: Order, now: Minute) -> List<Way> {
  spec choices = before.shop.team.choices(order.service, order.wanted)
  claim every choice in choices {
    every way in ways_with(before, booking, Order { ..order, wanted: choice.barber }, choice, now) {
      result.has(way)
    }
  }

  claim every choice in choices { result.has(Way { barber: choice.barber, move: none }) }
  claim every way in result {
    any choice in choices {
      choice.barber == way.barber
        and ways_with(before, booking, Order { ..order, wanted: choice.barber }, choice, now)
          .has(way)
    }
  }

  before.shop.team.choices(order.service, order.wanted).flat_map(
    choice => ways_with(before, booking, Order { ..order, wanted: choice.barber }, choice, now)
  )
}

fn ways_with(
  before: Settled,
  booking: Booking,
  order: Order,
  choice: Choice,
  now: Minute,
) -> List<Way> {
  claim result.has(Way { barber: choice.barber, move: none })
  claim every way in result { way.barber == choice.barber }

  is_crowded = only_keeps_someone_later(before, booking, order, choice, now)
  moves = moves_to_try(before.shop, booking, choice, before.slots, is_crowded, now)
  [Way { barber: choice.barber, move: none }]
    + moves.map(move => Way { barber: choice.barber, move })
}

fn wish_for(booking: Booking, choice: Choice) -> Slot {
  Slot {
    job: :cut(booking.id),
    barber: choice.barber,
    start: booking.at,
    end: booking.at + choice.minutes,
  }
}

// Whether the booking would fit as things are, but for pushing someone else past a finish.
fn only_keeps_someone_later(
  before: Settled,
  booking: Booking,
  order: Order,
  choice: Choice,
  now: Minute,
) -> Bool {
  team = before.shop.team
  wish = wish_for(booking, choice)

  // Most bookings don't need the forecast that it takes to find out.
  (booking.editing is not none or before.slots.any(slot => overlap(slot, wish)))
    and team.barbers.any(barber => team.workday(barber.id, now).finish is not none)
    and team.overtime(wish, now) == 0
    and try_way(before, booking, order, none, now) is some(room)
    and room.breaks_hours
}

// Each move costs a forecast, while a time is being typed, so this leaves out those that can't
// help. If the day `is_crowded`, a move from anywhere might leave a gap for whoever is pushed back.
fn moves_to_try(
  shop: Shop,
  booking: Booking,
  choice: Choice,
  before: [Slot],
  is_crowded: Bool,
  now: Minute,
) -> List<Slot> {
  others = other_appointments(shop, booking.id)
  on_time = others.filter_map(card => {
    slot = try slot_of(before, card.id)
    if slot.start == card.order.appointment { slot } else { none }
  })

  // Someone who's out past their appointment leaves a gap that a break can be pushed out of, and
  // then a move from anywhere might help.
  has_gap = others.any(
    card => card.stage is :stepped_out(back_by)
      and card.order.appointment is some(at)
      and back_by > at
  )

  wish = wish_for(booking, choice)
  var moves = List<Slot>()
  for card in others.filter(it => it.is_movable()) {
    slot = slot_of(before, card.id) else continue
    if not (has_gap or is_crowded or could_be_in_the_way(slot, wish, on_time)) { continue }
    for other in shop.team.choices(card.order.service, none) {
      moved = Slot { ..slot, barber: other.barber, end: slot.start + other.minutes }

      // Someone who's late needn't keep their time, and may start sooner in a slot that an edit
      // left, or in one that's past a finish and so was no opening.
      could_start_sooner = is_late(shop, slot)
        and (booking.editing is not none or shop.team.workday(other.barber, now).finish is not none)
      is_taken = not could_start_sooner and on_time.any(it => overlap(it, moved))
      if other.barber == slot.barber or is_taken { continue }
      moves.push(moved)
    }
  }

  moves
}

fn overlap(a: Slot, b: Slot) -> Bool {
  a.barber == b.barber and a.start < b.end and b.start < a.end
}

// An appointment that's on time has to stay put, and so shields `other` from what's beyond it.
fn could_be_in_the_way(slot: Slot, other: Slot, on_time: [Slot]) -> Bool {
  (from, to) = (min(slot.end, other.end), max(slot.start, other.start))
  slot.barber == other.barber
    and not on_time.any(it => it.barber == other.barber and from <= it.start and it.end <= to)
}
