// The time that a new walk-in is quoted, and the note of it that's kept on their card.
import ./card { Card, Order }
import ./forecast { forecast, next_slot, slot_of }
import ./overtime { is_within_hours }
import ./planner { Minute, Slot }
import ./shop { Shop }
import ./team { Name }
import ./turns { Need, Rank, has_time_for, is_turn }

part promises/quotes
part proofs/quotes

// The slot that a walk-in would get by joining the end of the line now, if that's within hours.
pub fn quote(shop: Shop, service: Int, wanted: Int?, slots: [Slot], now: Minute) -> Slot? {
  claim if result is some(slot) {
    is_turn(slot, walk_in_need(shop, service, wanted, now), shop.team, slots)
      and is_within_hours(slot, shop.team, now)
  }

  claim (result is not none)
    == has_time_for(walk_in_need(shop, service, wanted, now), shop.team, slots)

  // A barber who has no finish always has time.
  claim every choice in shop.team.choices(service, wanted) {
    if shop.team.finish_of(choice.barber, now) is none { result is not none }
  }

  slot = try slot_at_the_end(shop, service, wanted, slots, now)
  if shop.team.overtime(slot, now) == 0 { slot } else { none }
}

fn slot_at_the_end(shop: Shop, service: Int, wanted: Int?, slots: [Slot], now: Minute) -> Slot? {
  claim (result is none) == shop.team.choices(service, wanted).is_empty()
  claim if result is some(slot) {
    is_turn(slot, walk_in_need(shop, service, wanted, now), shop.team, slots)
  }

  newcomer = Card {
    id: 0,
    order: Order { name: "Next", service, wanted },
    stage: :waiting,
    added: now,
  }

  next_slot(newcomer, shop.team, slots, now)
}

spec fn walk_in_need(shop: Shop, service: Int, wanted: Int?, now: Minute) -> Need {
  Need {
    rank: Rank { round: turns.walk_ins, at: 0, is_break: false, place: shop.cards.size },
    ready: now,
    work: :service(service, now),
    barber: wanted,
  }
}

// A service, and the slot that a walk-in who takes anyone is quoted for it, if there's time today.
pub data MenuQuote { key id: Int, name: Name, slot: Slot? }

// It leaves out the services that no barber who's in offers.
pub fn menu_quotes(shop: Shop, slots: [Slot], now: Minute) -> List<MenuQuote> {
  shop.team.services.filter_map(service => {
    if shop.team.choices(service.id, none).is_empty() { return none }
    MenuQuote {
      id: service.id,
      name: service.name,
      slot: quote(shop, service.id, none, slots, now),
    }
  })
}

// Notes the time that the board is giving each new walk-in, to compare with what happens.
pub fn record_quotes(edit shop: Shop, now: Minute) {
  claim only_quotes_differ(old shop, shop)

  // A quote that has been given stands, and a new one is the time in the forecast.
  claim every at, card in (old shop).cards {
    shop.cards[at].quoted == quote_to_note(card, forecast(old shop, now))
  }

  slots = forecast(shop, now)
  for done, card in copy shop.cards {
    invariant every at, was in (old shop).cards {
      shop.cards[at].quoted == if at < done { quote_to_note(was, slots) } else { was.quoted }
    }

    if not card.is_pending() or card.order.appointment is not none { continue }
    if card.quoted is none and slot_of(slots, card.id) is some(slot) {
      shop.set_quote(card.id, slot.start)
    }
  }
}

spec fn quote_to_note(card: Card, slots: [Slot]) -> Minute? {
  is_new = card.quoted is none and card.is_pending() and card.order.appointment is none
  if is_new { slot_of(slots, card.id)?.start } else { card.quoted }
}

spec fn only_quotes_differ(before: Shop, after: Shop) -> Bool {
  identical(after.team, before.team)
    and identical(after.breaks, before.breaks)
    and after.cards.size == before.cards.size
    and every at, card in before.cards {
      identical(after.cards[at], Card { ..card, quoted: after.cards[at].quoted })
    }
}
