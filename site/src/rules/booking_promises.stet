part of intake

// Which bookings can't be refused. Each function tries one as the form would, and is proved to find
// the promise kept. The page never calls them.

// A new booking fits if a barber who suits it has nothing planned for that time but walk-ins.
pub fn free_barber_fits(shop: Shop, order: Order, barber: Int, now: Minute) -> ProofOnly<Bool> {
  require order.appointment is some(at) and at >= now
  claim succeeds and result

  start = order.appointment else return proof_only(false)
  choice = shop.team.choices(order.service, order.wanted).first_where(it => it.barber == barber)
    else return proof_only(true)
  (placed, id) = with_order(shop, none, order, now)
  gap = Slot { job: :cut(id), barber, start, end: start + choice.minutes }
  before = forecast(shop, now)
  if not before.all(slot => is_apart(slot, gap) or is_for_walk_in(slot, shop)) {
    return proof_only(true)
  }

  booking = Booking { id, at: start }
  ways = ways_to_try(shop, booking, order, before, now)
  proof free_barber_has_room(ways, gap, shop, placed, booking, order, now, before)
  trial = try_order(shop, none, order, now)
  proof_only(trial.clash is none)
}

// If a booking fits with some barber by name, it fits with anyone, whether it's new or an edit.
pub fn anyone_fits_if_a_barber_does(
  shop: Shop,
  editing: Int?,
  order: Order,
  now: Minute,
) -> ProofOnly<Bool> {
  require order.wanted is not none
  claim succeeds and (result or not is_booking(shop, editing, order, now))

  named = try_order(shop, editing, order, now) catch _ { return proof_only(true) }
  if named.clash is not none { return proof_only(true) }
  at = order.appointment else return proof_only(false)
  flexible = Order { ..order, wanted: none }
  (placed, id) = with_order(shop, editing, order, now)
  prove is_valid(shop, editing, flexible, now)
  (open, same) = with_order(shop, editing, flexible, now)
  prove same == id
  booking = Booking { id, at }
  before = forecast(shop, now)
  slots = forecast(named.shop, now)
  ways = ways_to_try(shop, booking, order, before, now)
  more = ways_to_try(shop, booking, flexible, before, now)
  (asked_for, all) =
    (shop.team.choices(order.service, order.wanted), shop.team.choices(order.service, none))
  prove every choice in asked_for { all.has(choice) }
  prove every way in ways { more.has(way) and order.wanted == way.barber }
  proof if is_booking(shop, editing, order, now) {
    prove differ_in_barber(placed, open, id, order)
    prove is_kept(shop, id, order, before, slots)
    prove slot_of(slots, id)?.start == at
    prove is_clash_free(open.cards, id, at, before, slots)
    anyone_has_way(ways, more, placed, open, booking, order, now, before, slots)
  }

  anyone = try_order(shop, editing, flexible, now)
  prove if has_way(more, open, booking, before, now) { anyone.clash is none }
  proof_only(anyone.clash is none)
}

fn is_apart(a: Slot, b: Slot) -> Bool {
  a.barber != b.barber or a.end <= b.start or b.end <= a.start
}

fn is_for_walk_in(slot: Slot, shop: Shop) -> Bool {
  shop.cards.any(
    card => slot.job == :cut(card.id) and card.is_pending() and card.order.appointment is none
  )
}
