part of intake

// Which bookings can't be refused. Each function tries one as the form would, and is proved to find
// the promise kept. The page never calls them.

// A new booking fits if a barber who suits it has nothing planned for that time but walk-ins, and
// it's within their hours, and putting it there keeps no barber later.
pub fn free_barber_fits(shop: Shop, order: Order, barber: Int, now: Minute) -> ProofOnly<Bool> {
  require order.appointment is some(at) and at >= now
  claim succeeds and result

  start = order.appointment else return proof_only(false)
  choice = shop.team.choices(order.service, order.wanted).first_where(it => it.barber == barber)
    else return proof_only(true)
  before = settle(shop, now)
  by_name = Order { ..order, wanted: barber }
  (placed, id) = with_order(before.shop, none, by_name, now)
  gap = Slot { job: :cut(id), barber, start, end: start + choice.minutes }
  if not forecast(shop, now).all(slot => is_apart(slot, gap) or is_for_walk_in(slot, shop)) {
    return proof_only(true)
  }

  (stayed, after) = (as_penciled(placed, now), settle(placed, now))
  if start < (shop.team.workday(barber, now).start else start)
      or shop.team.overtime(gap, now) > 0
      or not kept_later(shop.team, before.slots, shop.team, after.slots, now).is_empty() {
    return proof_only(true)
  }

  proof settles_to_rest(before, shop, now)
  proof booking_fills_gap(gap, before, placed, id, by_name, stayed, after, now)
  booking = Booking { id, editing: none, at: start }
  ways = ways_to_try(before, booking, order, now)
  room = try_way(before, booking, by_name, none, now)
  prove ways.has(Way { barber, move: none }) and room is some(found) and not found.breaks_hours
  prove has_way(ways, before, booking, order, now)
  trial = try_order(shop, none, order, now)
  proof_only(trial.clash is none)
}

// If a booking fits with some barber by name, it fits with anyone, whether it's new or an edit.
pub fn anyone_fits_if_a_barber_does(
  shop: Shop,
  editing: Int?,
  order: Order,
  now: Minute,
) -> ProofOnly<Bool> {
  require order.wanted is not none
  claim succeeds and (result or not is_booking(shop, editing, order, now))

  named = try_order(shop, editing, order, now) catch _ { return proof_only(true) }
  if named.clash is not none { return proof_only(true) }
  at = order.appointment else return proof_only(false)
  flexible = Order { ..order, wanted: none }
  (before, booking) = (settle(shop, now), Booking { id: named.id, editing, at })
  (ways, more) =
    (ways_to_try(before, booking, order, now), ways_to_try(before, booking, flexible, now))
  prove every way in ways { more.has(way) }
  prove if has_way(ways, before, booking, order, now) {
    has_way(more, before, booking, flexible, now)
  }

  anyone = try_order(shop, editing, flexible, now)
  proof_only(anyone.clash is none)
}

fn is_apart(a: Slot, b: Slot) -> Bool {
  a.barber != b.barber or a.end <= b.start or b.end <= a.start
}
