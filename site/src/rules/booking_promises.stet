part of intake

// Which bookings can't be refused. Each function tries one as the form would, and is proved to find
// the promise kept. The page never calls them.

// A new booking fits if a barber who suits it has nothing planned for that time but walk-ins.
pub fn free_barber_fits(shop: Shop, order: Order, barber: Int, now: Minute) -> ProofOnly<Bool> {
  require order.appointment is some(at) and at >= now
  claim succeeds and result

  start = order.appointment else return proof_only(false)
  choice = shop.team.choices(order.service, order.wanted).first_where(it => it.barber == barber)
    else return proof_only(true)
  (placed, id) = with_order(shop, none, order, now)
  gap = Slot { job: :cut(id), barber, start, end: start + choice.minutes }
  before = forecast(shop, now)
  if not before.all(slot => is_apart(slot, gap) or is_for_walk_in(slot, shop)) {
    return proof_only(true)
  }

  booking = Booking { id, at: start }
  prove identical(placed.cards, shop.cards + [Card { id, order, stage: :booked, added: now }])
  prove shop.team.pace_of(barber, order.service) == choice.minutes
  prove every slot in before { is_apart(slot, gap) or is_for_walk_in(slot, shop) }
  ways = ways_to_try(shop, booking, order, before, now)
  prove ways.has(Way { barber, move: none })
  proof free_barber_has_room(gap, shop, placed, booking, order, now, before)
  prove has_room(
    penciled_day(day_of(placed, now), before),
    booking,
    Way { barber, move: none },
    before,
  )
  proof way_is_found(Way { barber, move: none }, shop, placed, booking, order, before, now)
  trial = try_order(shop, none, order, now)
  proof_only(trial.clash is none)
}

fn is_apart(a: Slot, b: Slot) -> Bool {
  a.barber != b.barber or a.end <= b.start or b.end <= a.start
}

fn is_for_walk_in(slot: Slot, shop: Shop) -> Bool {
  shop.cards.any(
    card => slot.job == :cut(card.id) and card.is_pending() and card.order.appointment is none
  )
}
