part of forecast

// The proof that seating a suggested walk-in delays nobody who's ahead of them in the forecast.
import ../advice { suggested_barber }
import ./plans { gap_can_go_first, later_jobs, pins, plan_begins, slot_after, slot_count }

// Follows the suggestion for the walk-in at `place`, makes the forecast again, and says whether
// every slot that came before theirs is still in it. Those include the slots of all the walk-ins
// who are ahead in the line. The page never calls this.
pub fn suggestion_delays_nobody_ahead(shop: Shop, place: Size, now: Minute) -> ProofOnly<Bool> {
  require place < shop.cards.size and shop.cards[place].order.appointment is none
  claim succeeds and result

  card = shop.cards[place]
  slots = forecast(shop, now)
  barber = suggested_barber(shop, card, slots, now) else return proof_only(true)
  prove shop.team.can_do(barber, card.order.service)
  if request_for(card, shop.team, now).choices.is_empty() { return proof_only(false) }
  var after = copy shop
  after.seat(card.id, barber, now)
  again = forecast(after, now)
  turn = slots.find_where(slot => slot.job == :cut(card.id)) else return proof_only(false)

  proof seating_keeps_slots_ahead(shop, after, place, now, slots, again, turn)
  proof_only(
    (every slot in slots[..turn] { again.has(slot) })
      and all_come_first(shop.cards[..place], slots, turn)
  )
}

// Whether every one of these walk-ins who's planned at all, in the shop or out of it, is planned
// before `turn`.
spec fn all_come_first(ahead: [Card], slots: [Slot], turn: Int) -> Bool {
  every card in ahead {
    every at, slot in slots {
      if card.order.appointment is none and slot.job == :cut(card.id) { at < turn }
    }
  }
}

spec fn seated(card: Card, barber: Int, now: Minute) -> Card {
  Card { ..card, stage: :in_chair(barber, now) }
}

// Seating a walk-in takes their request from the line, and puts one for the same slot among the
// cuts that are under way. No other request changes.
proof fn seating_keeps_slots_ahead(
  shop: Shop,
  after: Shop,
  place: Size,
  now: Minute,
  slots: [Slot],
  again: [Slot],
  turn: Size,
) {
  require place < shop.cards.size and turn < slots.size
  require shop.cards[place].stage is :waiting and shop.cards[place].order.appointment is none
  require slots[turn].job == :cut(shop.cards[place].id) and slots[turn].start == now
  require every slot in slots[..turn] { slot.job != slots[turn].job }
  require not request_for(shop.cards[place], shop.team, now).choices.is_empty()
  require identical(after.breaks, shop.breaks) and identical(after.team, shop.team)
  require identical(
    after.cards,
    shop.cards[..place]
      + [seated(shop.cards[place], slots[turn].barber, now)]
      + shop.cards[place + 1..],
  )
  require is_plan(slots, requests(shop, now))
  require is_plan(again, requests(after, now))
  claim every slot in slots[..turn] { again.has(slot) }
  claim all_come_first(shop.cards[..place], slots, turn)

  (card, team, gap) = (shop.cards[place], shop.team, slots[turn])
  (ahead, behind) = (shop.cards[..place], shop.cards[place + 1..])
  prove identical(shop.cards, ahead + [card] + behind)
  sitting = seated(card, gap.barber, now)
  first = ahead.filter_map(it => cut_under_way(it, team, now))
  passed = between(ahead, behind, shop.breaks, team, now)
  later = behind.filter_map(it => walk_in(it, team, now))
  own = request_for(card, team, now)
  pinned = cut_under_way(sitting, team, now) else own
  requests_around(shop, ahead, card, behind, now)
  requests_around(after, ahead, sitting, behind, now)
  prove is_plan(slots, first + passed + [own] + later)
  prove is_plan(again, first + [pinned] + passed + later)

  count = slot_count(first + passed)
  slot_after(slots, first + passed, own, later)
  later_jobs(slots[..count], [], first + passed)
  prove every request in first { request.job != gap.job }
  none_between(ahead, card.id, behind, shop.breaks, team, now)
  prove turn == count
  later_jobs(slots, first + passed + [own], later)
  prove slot_count(first + passed + [own]) == turn + 1
  prove every other in ahead {
    every request in later { request.job != :cut(other.id) }
  }

  same_slot_in_the_chair(shop, card, gap, now)
  plan_begins(again, first + [pinned] + passed, later)
  gap_can_go_first(
    first,
    passed,
    pinned,
    gap,
    slots[..turn],
    again[..slot_count(first + [pinned] + passed)],
  )
}

// Once they're in the chair, a customer takes just the time that was planned for them.
proof fn same_slot_in_the_chair(shop: Shop, card: Card, slot: Slot, now: Minute) {
  require answers(slot, request_for(card, shop.team, now)) and slot.start == now
  claim cut_under_way(seated(card, slot.barber, now), shop.team, now) is some(request)
    and pins(request, slot)

  same_pace_by_name(shop, card.order.service, card.order.wanted, slot.barber, slot.end - slot.start)
}

// A barber who's one of a customer's choices takes just as long when they're asked for by name.
proof fn same_pace_by_name(shop: Shop, service: Int, wanted: Int?, barber: Int, minutes: Int) {
  require any choice in shop.team.choices(service, wanted) {
    choice.barber == barber and choice.minutes == minutes
  }

  claim not shop.team.choices(service, barber).is_empty()
  claim every choice in shop.team.choices(service, barber) { choice.minutes == minutes }
}

// The requests that come after a card's turn as a cut that's under way, and before its turn in
// line.
spec fn between(
  ahead: [Card],
  behind: [Card],
  breaks: [Break],
  team: Team,
  now: Minute,
) -> [Request] {
  entries = ahead.filter_map(it => appointment(it, team, now))
    + behind.filter_map(it => appointment(it, team, now))
    + breaks.filter_map(it => coming_break(it, now))

  // No real list is this long, but a proof's list could be.
  if entries.size > Size.max_items() { return [] }
  behind.filter_map(it => cut_under_way(it, team, now))
    + breaks.filter_map(it => break_under_way(it, now))
    + by_time(entries)
    + ahead.filter_map(it => walk_in(it, team, now))
}

proof fn none_between(
  ahead: [Card],
  id: Int,
  behind: [Card],
  breaks: [Break],
  team: Team,
  now: Minute,
) {
  require (every card in ahead { card.id != id }) and every card in behind { card.id != id }
  claim every request in between(ahead, behind, breaks, team, now) { request.job != :cut(id) }
}

// Where a walk-in's request comes among the others, whether they're waiting or in a chair.
proof fn requests_around(shop: Shop, ahead: [Card], card: Card, behind: [Card], now: Minute) {
  spec breaks = shop.breaks
  spec team = shop.team

  require identical(shop.cards, ahead + [card] + behind) and card.order.appointment is none

  claim identical(
    requests(shop, now),
    ahead.filter_map(it => cut_under_way(it, team, now))
      + listed(cut_under_way(card, team, now))
      + between(ahead, behind, breaks, team, now)
      + listed(walk_in(card, team, now))
      + behind.filter_map(it => walk_in(it, team, now)),
  )

  around(ahead, card, behind, it => cut_under_way(it, team, now))
  around(ahead, card, behind, it => appointment(it, team, now))
  around(ahead, card, behind, it => walk_in(it, team, now))
}

spec fn listed<T: Exact>(item: T?) -> [T] {
  if item is some(value) { [value] } else { [] }
}

proof fn around<T: Exact, U: Exact>(ahead: [T], item: T, behind: [T], f: fn(T) -> U?) {
  decreases behind.size
  claim identical(
    (ahead + [item] + behind).filter_map(f),
    ahead.filter_map(f) + listed(f(item)) + behind.filter_map(f),
  )
}
