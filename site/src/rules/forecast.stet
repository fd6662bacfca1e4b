// Plays the queue forward. What's under way is planned first, then appointments and breaks by their
// times, and then the walk-ins in the order of the line. late.stet says who then changes barber.
import ./card { Card }
import ./late { Settled, pending_rank, settle }
import ./openings { delays_only_walk_ins, has_no_opening, settles }
import ./planner {
  Choice, Job, Minute, Request, Slot, best_slot, has_no_clash, is_plan, plan, planned,
}
import ./shop { Break, Shop }
import ./team { Team }
import ./turns { Day, day_of, has_place, is_forecast, is_turn, need_of_break, need_of_card }

part proofs/priority

// A cut that has run over is expected to take this many more minutes.
const overrun = 3

// Whether the card is waiting for a chair, and hasn't lost its place.
pub fn is_in_line(card: Card, now: Minute) -> Bool {
  claim if card.stage is :waiting { result }
  claim if card.stage is :stepped_out(back_by) and now <= back_by { result }
  claim result == has_place(card, now)

  card.is_pending() and not card.has_lost_place(now)
}

// The earliest time at which they could sit down.
pub fn ready_at(card: Card, now: Minute) -> Minute {
  here = if card.stage is :stepped_out(back_by) { max(now, back_by) } else { now }
  max(here, card.order.appointment else here)
}

pub fn request_for(card: Card, team: Team, now: Minute) -> Request {
  claim if team.has_distinct_ids() and has_place(card, now) { speaks_for(result, card, team, now) }

  choices = team.choices(card.order.service, card.planned_with(team))
    .map(choice => Choice { ..choice, workday: team.workday(choice.barber, now) })
  Request { job: :cut(card.id), ready: ready_at(card, now), choices }
}

// The slot that a card would get, if it were planned next.
pub fn next_slot(card: Card, team: Team, taken: [Slot], now: Minute) -> Slot? {
  claim (result is none) == team.choices(card.order.service, card.planned_with(team)).is_empty()
  claim if result is some(slot) { slot.job == :cut(card.id) }
  claim every place: Size {
    if team.has_distinct_ids()
        and has_place(card, now)
        and need_of_card(card, place, team, now) is some(need)
        and result is some(slot) {
      is_turn(slot, need, team, taken)
    }
  }

  // A barber who has no finish always has time.
  claim every choice in team.choices(card.order.service, card.planned_with(team)) {
    if team.finish_of(choice.barber, now) is none and result is some(slot) {
      slot.end <= (team.finish_of(slot.barber, now) else slot.end)
    }
  }

  best_slot(request_for(card, team, now), taken)
}

fn cut_under_way(card: Card, team: Team, now: Minute) -> Request? {
  claim if team.has_distinct_ids() and result is some(request) {
    speaks_for(request, card, team, now)
  }

  :in_chair(barber, since) = card.stage else return none
  choices = team.choices(card.order.service, barber).map(choice => {
    left = since + choice.minutes - now
    Choice { barber, minutes: if left > 0 { left } else { overrun } }
  })

  Request { job: :cut(card.id), ready: now, choices }
}

fn break_under_way(rest: Break, now: Minute) -> Request? {
  if not rest.is_running(now) { return none }
  choice = Choice { barber: rest.barber, minutes: rest.at + rest.minutes - now }
  Request { job: :rest(rest.id), ready: now, choices: [choice] }
}

fn appointment(card: Card, team: Team, now: Minute) -> (Minute, Request)? {
  if not is_in_line(card, now) { return none }
  (try card.diary_rank(team), request_for(card, team, now))
}

fn coming_break(rest: Break, now: Minute) -> (Minute, Request)? {
  if rest.has_started { return none }
  choice = Choice { barber: rest.barber, minutes: rest.minutes }
  (rest.at, Request { job: :rest(rest.id), ready: max(now, rest.at), choices: [choice] })
}

fn walk_in(card: Card, team: Team, now: Minute) -> Request? {
  if card.order.appointment is not none or not is_in_line(card, now) { return none }
  request_for(card, team, now)
}

fn by_time(entries: [(Minute, Request)]) -> List<Request> {
  claim every request in result {
    any entry in entries { identical(entry.1, request) }
  }

  claim every entry in entries {
    any request in result { identical(entry.1, request) }
  }

  entries.sorted_by(entry => entry.0).map(entry => entry.1)
}

fn requests(shop: Shop, now: Minute) -> List<Request> {
  spec day = day_of(shop, now)
  claim are_needed(result, day)
  claim are_in_order(result, day)
  claim leave_none_out(result, day)

  cards = shop.cards
  breaks = shop.breaks
  team = shop.team
  cuts = cards.filter_map(card => cut_under_way(card, team, now))
  rests = breaks.filter_map(rest => break_under_way(rest, now))
  entries = cards.filter_map(card => appointment(card, team, now))
    + breaks.filter_map(rest => coming_break(rest, now))
  diary = by_time(entries)
  line = cards.filter_map(card => walk_in(card, team, now))
  proof {
    cuts_are_a_round(shop, now)
    rests_are_a_round(shop, now)
    entries_are_for_diary(shop, now)
    diary_is_a_round(entries, day)
    line_is_a_round(shop, now)
    rounds_join(cuts, rests, diary, line, day)
    needs_by_place(shop, now)
  }

  cuts + rests + diary + line
}

// Returns everything that the barbers have yet to do, in order of priority.
pub fn forecast(shop: Shop, now: Minute) -> List<Slot> {
  // It's the one forecast that README.md's rules allow.
  spec settled = settle(shop, now)
  claim result == settled.slots
  claim settles(day_of(shop, now), day_of(settled.shop, now), result)

  // If anyone has left their barber, it's for a sooner start, or to be within hours. No appointment
  // or break is later than if they'd all stayed, and with no opening they do.
  claim every stayed: List<Slot> {
    if is_forecast(stayed, day_of(shop, now)) {
      delays_only_walk_ins(stayed, result, day_of(shop, now))
        and if has_no_opening(stayed, day_of(shop, now)) { result == stayed }
    }
  }

  // Whoever is in a chair has it from this minute, for what's left at their barber's pace.
  claim every card in shop.cards {
    if card.stage is :in_chair(barber, since) {
      shop.team.pace_of(barber, card.order.service) is some(pace) and any slot in result {
        (slot.job, slot.barber, slot.start) == (:cut(card.id), barber, now)
          and slot.end == if since + pace > now { since + pace } else { now + 3 }
      }
    }
  }

  // No customer is planned twice.
  claim every id: Int { planned(result, id) <= 1 }

  // No barber is planned for two things at once.
  claim has_no_clash(result)

  // No barber is planned for a service that they don't offer, or on a day off.
  claim every slot in result {
    every card in shop.cards {
      if slot.job == :cut(card.id) { shop.team.can_do(slot.barber, card.order.service) }
    }
  }

  // Nobody is planned with a barber they didn't ask for, while they're out, or before their
  // appointment.
  claim every slot in result {
    every card in shop.cards {
      if slot.job == :cut(card.id) and card.is_pending() { suits(slot, card) }
    }
  }

  // Nor before their barber's start.
  claim every slot in result {
    every card in shop.cards {
      if slot.job == :cut(card.id)
          and card.is_pending()
          and shop.team.start_of(slot.barber, now) is some(start) {
        slot.start >= start
      }
    }
  }

  // A customer's slot is as long as that barber takes over their service.
  claim every slot in result {
    every card in shop.cards {
      if slot.job == :cut(card.id) and card.is_pending() {
        shop.team.pace_of(slot.barber, card.order.service) == slot.end - slot.start
      }
    }
  }

  // Everyone who has a place gets a time, as long as a barber can serve them, whatever the hours.
  claim every card in shop.cards {
    if has_place(card, now) and shop.team.can_serve(card.order.service, card.order.wanted) {
      any slot in result { slot.job == :cut(card.id) and slot.start >= now }
    }
  }

  Settled { shop: penciled, slots } = settle(shop, now)
  proof chairs_come_first(slots, penciled, now)
  proof slots_suit_cards(slots, penciled, now)
  proof nobody_is_planned_twice(slots, day_of(penciled, now))
  prove every stayed: List<Slot> {
    if is_forecast(stayed, day_of(shop, now)) {
      delays_only_walk_ins(stayed, slots, day_of(shop, now))
        and if has_no_opening(stayed, day_of(shop, now)) { slots == stayed }
    }
  } by {
    settling_delays_nobody(stayed, day_of(shop, now), day_of(penciled, now), slots)
  }

  slots
}

// What the forecast would be if nobody left the barber who's penciled in for them.
pub fn as_penciled(shop: Shop, now: Minute) -> List<Slot> {
  claim is_forecast(result, day_of(shop, now))

  // Each job has the best slot that those ahead of it have left.
  claim is_plan(result, requests(shop, now))

  // An appointment or a break is never planned after a walk-in, or after one that's for later.
  claim every later in 0..result.size {
    every earlier in 0..later {
      if pending_rank(shop, result[later].job) is some(at)
          and not is_under_way(shop, result[earlier].job) {
        pending_rank(shop, result[earlier].job) is some(sooner) and sooner <= at
      }
    }
  }

  asking = requests(shop, now)
  slots = plan(asking)
  proof plan_is_forecast(slots, asking, day_of(shop, now))
  proof slots_have_their_ranks(slots, shop, now)
  slots
}

spec fn is_under_way(shop: Shop, job: Job) -> Bool {
  (any card in shop.cards { job == :cut(card.id) and card.stage is :in_chair(..) })
    or any rest in shop.breaks { job == :rest(rest.id) and rest.has_started }
}

spec fn suits(slot: Slot, card: Card) -> Bool {
  (if card.order.wanted is some(barber) { slot.barber == barber })
    and (if card.stage is :stepped_out(back_by) { slot.start >= back_by })
    and (if card.order.appointment is some(at) { slot.start >= at })
}

pub fn slot_of(slots: [Slot], id: Int) -> Slot? { slots.first_where(slot => slot.job == :cut(id)) }
