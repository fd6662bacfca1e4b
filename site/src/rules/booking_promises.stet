part of intake

// Which bookings can't be refused. Each function tries one as the form would, and is proved to find
// the promise kept. The page never calls them.

// A new booking fits if a barber who suits it has nothing planned for that time but walk-ins.
pub fn free_barber_fits(shop: Shop, order: Order, barber: Int, now: Minute) -> ProofOnly<Bool> {
  require order.appointment is some(at) and at >= now
  claim succeeds and result

  start = order.appointment else return proof_only(false)
  choice = shop.team.choices(order.service, order.wanted).first_where(it => it.barber == barber)
    else return proof_only(true)
  (_, id) = with_order(shop, none, order, now)
  gap = Slot { job: :cut(id), barber, start, end: start + choice.minutes }
  before = forecast(shop, now)
  if not before.all(slot => is_apart(slot, gap) or is_for_walk_in(slot, shop)) {
    return proof_only(true)
  }

  trial = try_order(shop, none, order, now)
  proof_only(trial.clash is none)
}

// If a booking fits with some barber by name, it fits with anyone, whether it's new or an edit.
pub fn anyone_fits_if_a_barber_does(
  shop: Shop,
  editing: Int?,
  order: Order,
  now: Minute,
) -> ProofOnly<Bool> {
  require order.wanted is not none
  claim succeeds and (result or not is_booking(shop, editing, order, now))

  named = try_order(shop, editing, order, now) catch _ { return proof_only(true) }
  if named.clash is not none { return proof_only(true) }
  anyone = try_order(shop, editing, Order { ..order, wanted: none }, now)
  proof_only(anyone.clash is none)
}

fn is_apart(a: Slot, b: Slot) -> Bool {
  a.barber != b.barber or a.end <= b.start or b.end <= a.start
}
