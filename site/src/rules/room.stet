part of intake

// Making room for a booking, by choosing the barbers who are penciled in for those who take anyone.
import ./advice { later_breaks }
import ./late { move_to, turn_behind }
import ./planner { Choice }

// `editing` is as in `try_order`, and `id` is the id that the card has or will get.
data Booking { id: Int, editing: Int?, at: Minute }

// A barber for the booking, and the new slot of the appointment that gives way to it, if one does.
data Way { barber: Int, move: Slot? }

// The shop once a way has been followed, and how many customers that puts out.
data Room { settled: Settled, moved: Int }

// Follows the first of the ways that fit with the fewest customers moved, if there is one.
fn make_room(before: Settled, booking: Booking, order: Order, now: Minute) -> Shop? {
  spares_breaks = slot_given_up(before, booking.id, order) is not none
  var best: Room? = none
  for way in ways_to_try(before, booking, order) {
    by_name = Order { ..order, wanted: way.barber }
    room = try_way(before, booking, by_name, way.move, now) else continue
    if spares_breaks and not later_breaks(before.slots, room.settled.slots).is_empty() { continue }
    if best is some(found) and found.moved <= room.moved { continue }
    is_ideal = room.moved == 0
    best = room
    if is_ideal { break }
  }

  // A booking that takes anyone keeps the barber with whom it was tried.
  with_order((try best).settled.shop, booking.id, order, now).0
}

// Returns none if the booking doesn't fit that way. The forecast may move others of its own accord,
// and they count too, unless they were running late and gain by it.
fn try_way(before: Settled, booking: Booking, order: Order, move: Slot?, now: Minute) -> Room? {
  var shop = copy before.shop
  if move is some(slot) {
    others = before.slots.filter(it => it.job != :cut(booking.id))
    move_to(edit shop, slot, turn_behind(slot, others, before.shop))
  }

  after = settle(with_order(shop, booking.editing, order, now).0, now)
  if find_clash(after.shop, booking.id, booking.at, before.slots, after.slots) is not none {
    return none
  }

  // Not even a booking moves someone who's late at the cost of a break.
  if move is some(slot)
      and is_late(before.shop, slot)
      and later_breaks(before.slots, after.slots).any(it => it.barber == slot.barber) {
    return none
  }

  moved = shifts(after.shop, booking.id, before.slots, after.slots)
    .count(it => it.slot.barber != it.was.barber and it.slot.start == it.was.start)
  Room { settled: after, moved }
}

fn is_late(shop: Shop, slot: Slot) -> Bool {
  shop.cards.any(card => slot.job == :cut(card.id) and slot.start != card.order.appointment)
}

// In the order of the barbers, but for one whom the card has been asking for, who comes first.
fn ways_to_try(before: Settled, booking: Booking, order: Order) -> List<Way> {
  asked_for = before.shop.card(booking.id)?.order.wanted
  before.shop.team.choices(order.service, order.wanted)
    .sorted_by(choice => choice.barber != asked_for)
    .flat_map(choice => ways_with(before, booking, choice))
}

fn ways_with(before: Settled, booking: Booking, choice: Choice) -> List<Way> {
  claim result.has(Way { barber: choice.barber, move: none })
  claim every way in result { way.barber == choice.barber }

  moves = moves_to_try(before.shop, booking, choice, before.slots)
  [Way { barber: choice.barber, move: none }]
    + moves.map(move => Way { barber: choice.barber, move })
}

// Each move costs a forecast, while a time is being typed, so this leaves out those that can't
// help.
fn moves_to_try(shop: Shop, booking: Booking, choice: Choice, before: [Slot]) -> List<Slot> {
  others = other_appointments(shop, booking.id)
  on_time = others.filter_map(card => {
    slot = try slot_of(before, card.id)
    if slot.start == card.order.appointment { slot } else { none }
  })

  // Someone who's out past their appointment leaves a gap that a break can be pushed out of, and
  // then a move from anywhere might help.
  has_gap = others.any(
    card => card.stage is :stepped_out(back_by)
      and card.order.appointment is some(at)
      and back_by > at
  )

  wish = Slot {
    job: :cut(booking.id),
    barber: choice.barber,
    start: booking.at,
    end: booking.at + choice.minutes,
  }

  var moves = List<Slot>()
  for card in others.filter(it => it.is_movable()) {
    slot = slot_of(before, card.id) else continue
    if not has_gap and not could_be_in_the_way(slot, wish, on_time) { continue }
    for other in shop.team.choices(card.order.service, none) {
      moved = Slot { ..slot, barber: other.barber, end: slot.start + other.minutes }
      if other.barber == slot.barber or on_time.any(it => overlap(it, moved)) { continue }
      moves.push(moved)
    }
  }

  moves
}

fn overlap(a: Slot, b: Slot) -> Bool {
  a.barber == b.barber and a.start < b.end and b.start < a.end
}

// An appointment that's on time has to stay put, and so shields `other` from what's beyond it.
fn could_be_in_the_way(slot: Slot, other: Slot, on_time: [Slot]) -> Bool {
  (from, to) = (min(slot.end, other.end), max(slot.start, other.start))
  slot.barber == other.barber
    and not on_time.any(it => it.barber == other.barber and from <= it.start and it.end <= to)
}
