part of offers

// What an offer promises. Each function takes it on a copy of the shop, as the page would, and is
// proved to find the promise kept. The page never calls them.
import ../cost { are_delays }
import ../late { is_for_walk_in, settle }
import ../overtime { are_kept_later, is_within_hours }
import ../proofs/changes { jobs_are_distinct }
import ../turns { day_of }

// A walk-in who takes anyone gets just the slot that was offered, which is sooner than theirs, and
// everyone who was ahead of them keeps their own. With no offer, they'd have gained nothing, and
// they'd only have lost if their own slot runs past a finish.
pub fn taking_anyone_saves_the_offer(shop: Shop, place: Size, now: Minute) -> ProofOnly<Bool> {
  require place < shop.cards.size
  claim succeeds and result

  card = shop.cards[place]
  slots = forecast(shop, now)
  position = slots.find_where(slot => slot.job == :cut(card.id)) else return proof_only(true)
  if not card.is_pending() or card.order.wanted is none or card.order.appointment is not none {
    return proof_only(true)
  }

  offer = sooner_with_anyone(shop, card, slots, now)
  prove shop.team.pace_of(slots[position].barber, card.order.service) is not none
  prove shop.team.can_serve(card.order.service, none)
  flexible = Card { ..card, order: Order { ..card.order, wanted: none } }
  best = next_slot(flexible, shop.team, slots[..position], now) else return proof_only(false)
  var after = copy shop
  take_anyone(edit after, card, now)
  again = forecast(after, now)
  own = slot_of(again, card.id)
  proof anyone_gets_next_slot(
    shop,
    after,
    place,
    now,
    settle(shop, now),
    position,
    flexible,
    best,
    settle(after, now),
  )
  proof_only(
    own is some(slot)
      and (if offer is none {
        slot.start == slots[position].start
          or (slot.start > slots[position].start
            and not is_within_hours(slots[position], shop.team, now))
      } else {
        offer == slot and slot.start < slots[position].start
      })
      and every ahead in slots[..position] { again.has(ahead) }
  )
}

// So does an appointment, and no other appointment or break is later for it, offer or not.
pub fn appointment_takes_anyone(shop: Shop, place: Size, now: Minute) -> ProofOnly<Bool> {
  require place < shop.cards.size and shop.cards[place].order.appointment is not none
  claim succeeds and result

  card = shop.cards[place]
  slots = forecast(shop, now)
  was = slot_of(slots, card.id) else return proof_only(true)
  if not card.is_pending() or card.order.wanted is none { return proof_only(true) }
  offer = sooner_with_anyone(shop, card, slots, now)
  var after = copy shop
  take_anyone(edit after, card, now)
  again = forecast(after, now)
  own = slot_of(again, card.id)
  proof appointment_is_in_diary(shop, settle(shop, now), place, was, diary_in(slots, shop), now)
  proof anyone_takes_opening(shop, settle(shop, now), after, place, settle(after, now), now)
  proof jobs_are_distinct(again, day_of(settle(after, now).shop, now))
  prove own is some(slot) and slot.start <= was.start
  proof_only(
    own is some(slot)
      and (if offer is none {
        slot.start == was.start
      } else {
        offer == slot and slot.start < was.start
      })
      and every earlier in slots {
        is_for_walk_in(earlier, shop)
          or any other in again { other.job == earlier.job and other.start <= earlier.start }
      }
  )
}

// The card names just those who then sit down later, each with their delay, and just the
// barbers who are kept later. Nobody loses their time altogether.
pub fn offer_names_whom_it_delays(shop: Shop, place: Size, now: Minute) -> ProofOnly<Bool> {
  require place < shop.cards.size
  claim succeeds and result

  card = shop.cards[place]
  slots = forecast(shop, now)
  if sooner_with_anyone(shop, card, slots, now) is none { return proof_only(true) }
  prove shop.team.can_serve(card.order.service, none)
  named = cost_of_offer(shop, card, now)
  var after = copy shop
  take_anyone(edit after, card, now)
  again = forecast(after, now)
  proof if card.order.appointment is none {
    anyone_costs_nobody_their_time(shop, after, place, now, settle(shop, now), settle(after, now))
  } else {
    anyone_takes_opening(shop, settle(shop, now), after, place, settle(after, now), now)
  }

  proof_only(
    are_delays(named.delayed, after.cards, slots, again)
      and are_kept_later(named.kept, shop.team, slots, after.team, again, now)
      and every slot in slots {
        any other in again { other.job == slot.job }
      }
  )
}
