// What's happening at one barber's chair, and what they should do next.
import ./card { Card }
import ./early { early_for, is_early_for, is_first_early }
import ./planner { Minute, Slot }
import ./shop { Shop }
import ./suggestions { suggested_barber }

pub type Chair =
  | cutting(card: Card)
  | resting(id: Int, until: Minute)
  | ready_for(card: Card)
  // The chair would be free, and this customer's booked time is so many minutes away.
  | early(card: Card, minutes: Int)
  | break_due(id: Int)
  // It's this customer's turn, but they aren't in the shop.
  | held_for(card: Card, until: Minute)
  | free(until: Minute?)
  // Nobody is due, and it's outside the barber's hours.
  | starts(at: Minute)
  | finished(at: Minute)

// Whether the chair's next move is to seat the customer with this id.
pub fn Chair.suggests(self, id: Int) -> Bool {
  self is :ready_for(card) | :early(card, _) and card.id == id
}

pub fn chair_of(shop: Shop, barber: Int, slots: [Slot], now: Minute) -> Chair {
  claim if result is :ready_for(card) { suggested_barber(shop, card, slots, now) == barber }

  // Nobody who's early takes the suggestion from someone whose turn has come.
  claim every card in shop.cards {
    if suggested_barber(shop, card, slots, now) == barber { result is :ready_for(_) }
  }

  // A break is only suggested for an empty chair, once its turn has come.
  claim if result is :break_due(id) {
    shop.is_chair_free(barber, now) and any slot in slots {
      (slot.job, slot.barber) == (:rest(id), barber) and slot.start <= now
    }
  }

  // Only a chair that would be free suggests anyone early, and it does whenever it can.
  claim (result is :early(..) | :free(_)) == is_idle(shop, barber, slots, now)
  claim if result is :free(_) { is_first_early(none, shop, barber, slots, now) }
  claim if result is :early(card, minutes) {
    is_first_early(card, shop, barber, slots, now) and card.order.appointment == now + minutes
  }

  if shop.customer_of(barber) is some(card) { return :cutting(card) }
  if shop.running_break(barber, now) is some(rest) {
    return :resting(rest.id, rest.at + rest.minutes)
  }

  if shop.cards.first_where(it => suggested_barber(shop, it, slots, now) == barber) is some(card) {
    return :ready_for(card)
  }

  next = slots.filter(slot => slot.barber == barber).min_by(slot => slot.start)
    else return empty_chair(shop, barber, none, slots, now)
  if next.start > now { return empty_chair(shop, barber, next.start, slots, now) }
  match next.job {
    :rest(id) => :break_due(id)
    :cut(id) => {
      card = shop.card(id) else panic("the forecast only has the shop's cards")
      :held_for(card, card.held_until() else now)
    }
  }
}

// Whether the barber is within their hours, and has nothing under way or planned for this minute.
spec fn is_idle(shop: Shop, barber: Int, slots: [Slot], now: Minute) -> Bool {
  shop.is_chair_free(barber, now)
    and (every slot in slots { slot.barber != barber or slot.start > now })
    and (shop.team.start_of(barber, now) else now) <= now
    and now < (shop.team.finish_of(barber, now) else now + 1)
}

fn empty_chair(shop: Shop, barber: Int, until: Minute?, slots: [Slot], now: Minute) -> Chair {
  workday = shop.team.workday(barber, now)
  if workday.start is some(start) and now < start { return :starts(start) }
  if workday.finish is some(finish) and now >= finish { return :finished(finish) }
  card = early_for(shop, barber, slots, now) else return :free(until)
  :early(card, (card.order.appointment else panic("only an appointment is early")) - now)
}

// How long a cut has left at its barber's pace, which is negative once it has run over.
pub fn minutes_left(shop: Shop, card: Card, now: Minute) -> Int? {
  claim result
    == if card.stage is :in_chair(barber, since)
        and shop.team.pace_of(barber, card.order.service) is some(pace) {
          some(since + pace - now)
        } else {
          none
        }

  :in_chair(barber, since) = card.stage else return none
  since + (try shop.team.choices(card.order.service, barber).first()).minutes - now
}
