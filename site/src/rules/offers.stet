// The offer to take anyone, for a customer who asked for one barber: what it saves, and what it
// costs.
import ./card { Card, Order }
import ./cost { Cost, cost_of }
import ./forecast { forecast, next_slot, slot_of }
import ./intake { ready_for_edit }
import ./late { diary_in, may_have_opening }
import ./planner { Minute, Slot }
import ./shop { Shop }

part promises/offers
part proofs/offers

// The slot that a customer would get by accepting anyone, if it's sooner than the one they have.
pub fn sooner_with_anyone(shop: Shop, card: Card, slots: [Slot], now: Minute) -> Slot? {
  if not card.is_pending() or card.order.wanted is none { return none }
  place = try slots.find_where(slot => slot.job == :cut(card.id))
  offer = if card.order.appointment is none {
    flexible = Card { ..card, order: Order { ..card.order, wanted: none } }
    try next_slot(flexible, shop.team, slots[..place], now)
  } else {
    // Most have no opening, and so need no forecast.
    if not may_have_opening(card, slots[place], diary_in(slots, shop), shop.team, now) {
      return none
    }

    try slot_of(forecast(with_anyone(shop, card, now), now), card.id)
  }

  if offer.start < slots[place].start { offer } else { none }
}

// What it would cost, if a customer who has an offer from `sooner_with_anyone` took it.
pub fn cost_of_offer(shop: Shop, card: Card, now: Minute) -> Cost {
  cost_of(shop, with_anyone(shop, card, now), now)
}

fn with_anyone(shop: Shop, card: Card, now: Minute) -> Shop {
  var after = copy shop
  take_anyone(edit after, card, now) catch _ { panic("whoever has a time can take anyone") }
  after
}

pub fn take_anyone(edit shop: Shop, card: Card, now: Minute) {
  spec base = ready_for_edit(old shop, card.id, Order { ..card.order, wanted: none }, now)
  claim every place, own in (old shop).cards {
    if identical(own, card)
        and card.is_pending()
        and card.order.wanted is not none
        and (old shop).team.can_serve(card.order.service, none) {
      succeeds and has_taken_anyone(base, shop, place)
    }
  }

  order = Order { ..card.order, wanted: none }
  shop = ready_for_edit(shop, card.id, order, now)
  shop.amend(card.id, order, now)
}

// Whether the card at `place` now takes anyone, and nothing else that's planned by has changed. An
// appointment starts out with the barber that it had asked for.
spec fn has_taken_anyone(shop: Shop, after: Shop, place: Size) -> Bool {
  place < shop.cards.size
    and shop.cards[place].is_pending()
    and shop.cards[place].order.wanted is not none
    and identical(after.team, shop.team)
    and identical(after.breaks, shop.breaks)
    and after.cards.size == shop.cards.size
    and every at, card in shop.cards {
      if at == place {
        identical(after.cards[at], Card {
          ..card,
          order: Order { ..card.order, wanted: none },
          quoted: after.cards[at].quoted,
          penciled: if card.order.appointment is none { none } else { card.order.wanted },
          penciled_rank: none,
        })
      } else {
        identical(after.cards[at], card)
      }
    }
}
