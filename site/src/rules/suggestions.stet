// Whose turn has come, and how a suggestion is followed so that it changes nobody else's slot.
import ./card { Card, Order }
import ./forecast { forecast, slot_of }
import ./late { settle }
import ./planner { Job, Minute, Slot }
import ./proofs/changes { jobs_are_distinct }
import ./shop { Refusal, Shop, has_gone_to, keeps_line }
import ./turns { day_of }

// The barber whom this customer should sit down with, if their turn has come. That's only ever what
// the forecast has planned for this minute, so a later walk-in comes first only in a gap that was
// left over. early.stet has the suggestions that are ahead of the forecast.
pub fn suggested_barber(shop: Shop, card: Card, slots: [Slot], now: Minute) -> Int? {
  slot = try slot_of(slots, card.id)
  if card.stage is :waiting and slot.start == now and shop.is_chair_free(slot.barber, now) {
    slot.barber
  } else {
    none
  }
}

// The walk-ins who are ahead of this one in the line, and are planned to sit down after them.
pub fn passed_by(shop: Shop, card: Card, slots: [Slot]) -> List<Card> {
  if card.order.appointment is not none { return [] }
  own = slot_of(slots, card.id) else return []
  place = shop.cards.find_where(other => other.id == card.id) else return []
  shop.cards[..place].filter(other => {
    other.order.appointment is none
      and slot_of(slots, other.id) is some(slot)
      and slot.start > own.start
  })
}

// Makes a move that the board suggested. Those who are late would sometimes sort themselves
// differently afterward, and then they're penciled in first. `may_be_early` is a job that the move
// may start ahead of its slot, which is bound to change that slot, and so doesn't count.
pub fn follow_suggestion(
  edit shop: Shop,
  may_be_early: Job?,
  now: Minute,
  make_move: fn(edit Shop) fails Refusal,
) {
  before = settle(shop, now)
  make_move(edit shop)
  slots = forecast(shop, now)
  if before.slots.all(slot => slots.has(slot) or (slot.job == may_be_early and slot.start > now)) {
    return
  }

  shop = before.shop
  make_move(edit shop)
}

// Seats someone whose turn has come, or who's early.
pub fn seat_as_suggested(edit shop: Shop, id: Int, barber: Int, now: Minute) {
  claim succeeds == can_sit_down(old shop, id, barber)
  claim if fails { identical(shop, old shop) }
  claim every card in (old shop).cards {
    if succeeds
        and card.id == id
        and card.stage is :waiting
        and (old shop).is_chair_free(barber, now) {
      has_sat_down(old shop, shop, id, barber, now)
    }
  }

  claim if succeeds { spares_the_others(old shop, shop, id, barber, now) }

  proof jobs_are_distinct(settle(shop, now).slots, day_of(settle(shop, now).shop, now))
  follow_suggestion(edit shop, some(:cut(id)), now, it => it.seat(id, barber, now))
}

// If this customer's turn had come with that barber, either every slot has stayed, or everyone was
// penciled in before they sat down.
pub spec fn spares_the_others(shop: Shop, after: Shop, id: Int, barber: Int, now: Minute) -> Bool {
  was = settle(shop, now)
  every place, card in shop.cards {
    if card.id == id and suggested_barber(shop, card, was.slots, now) == barber {
      (every slot in was.slots { forecast(after, now).has(slot) })
        or has_gone_to(:in_chair(barber, now), was.shop, after, place)
    }
  }
}

pub spec fn can_sit_down(shop: Shop, id: Int, barber: Int) -> Bool {
  shop.customer_of(barber) is none and any card in shop.cards {
    card.id == id and card.is_pending() and shop.team.can_do(barber, card.order.service)
  }
}

// Whether this customer is in that barber's chair, with the order that they had. Everyone else is
// as they were but for being penciled in, and the barber's own break is the only one that can end.
pub spec fn has_sat_down(shop: Shop, after: Shop, id: Int, barber: Int, now: Minute) -> Bool {
  opaque

  identical(after.team, shop.team)
    and identical(
      after.breaks,
      shop.breaks.filter(rest => rest.id != shop.running_break(barber, now)?.id),
    )
    and keeps_line(shop.cards, after.cards, id, now)
    and every was in shop.cards {
      any card in after.cards {
        if was.id == id {
          appointment = if was.has_lost_place(now) { none } else { was.order.appointment }
          card.id == id
            and card.stage == :in_chair(barber, now)
            and card.order == Order { ..was.order, appointment }
        } else if was.is_movable() {
          card == Card { ..was, penciled: card.penciled, penciled_rank: card.penciled_rank }
        } else {
          card == was
        }
      }
    }
}
