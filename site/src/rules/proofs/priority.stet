part of forecast

// The proof that the forecast is the one that turns.stet describes.
import ../planner { is_best }
import ../turns { Need, finish_for, is_free, start_for, takes, wins_tie }
import ./changes { jobs_are_distinct, needs_by_place }
import ./settling { settling_delays_nobody }

// Whether the request has just the barbers who could meet the need, in the order that wins ties.
spec fn expresses(request: Request, need: Need, team: Team) -> Bool {
  opaque

  request.ready == need.ready
    and (every choice in request.choices {
      takes(team, need, choice.barber) == choice.minutes
        and choice.workday.start == start_for(need.work, choice.barber, team)
        and choice.workday.finish == finish_for(need.work, choice.barber, team)
    })
    and (every barber: Int {
      takes(team, need, barber) is none or any choice in request.choices { choice.barber == barber }
    })
    and every later in 0..request.choices.size {
      every earlier in 0..later {
        wins_tie(team, request.choices[earlier].barber, request.choices[later].barber)
      }
    }
}

spec fn are_needed(asking: [Request], day: Day) -> Bool {
  every request in asking {
    day.need(request.job) is some(need) and expresses(request, need, day.team)
  }
}

spec fn are_in_order(asking: [Request], day: Day) -> Bool {
  every later in 0..asking.size {
    every earlier in 0..later { day.goes_before(asking[earlier].job, asking[later].job) }
  }
}

spec fn leave_none_out(asking: [Request], day: Day) -> Bool {
  every job: Job {
    day.need(job) is none or any request in asking { request.job == job }
  }
}

proof fn best_is_turn(slot: Slot, request: Request, need: Need, team: Team, taken: [Slot]) {
  require is_best(slot, request, taken) and expresses(request, need, team)
  claim is_turn(slot, need, team, taken) and slot.job == request.job
}

proof fn plan_takes_turns(slots: [Slot], asking: [Request], day: Day) {
  require is_plan(slots, asking) and are_needed(asking, day) and are_in_order(asking, day)
  decreases asking.size
  claim every slot in slots {
    any request in asking { request.job == slot.job }
  }

  claim every request in asking {
    request.choices.is_empty() or any slot in slots { request.job == slot.job }
  }

  claim every later in 0..slots.size {
    every earlier in 0..later { day.goes_before(slots[earlier].job, slots[later].job) }
  }

  claim every at, slot in slots {
    day.need(slot.job) is some(need) and is_turn(slot, need, day.team, slots[..at])
  }

  if asking.last() is some(request) {
    earlier = asking[..asking.size - 1]
    if request.choices.is_empty() {
      plan_takes_turns(slots, earlier, day)
    } else if day.need(request.job) is some(need) {
      taken = slots[..slots.size - 1]
      plan_takes_turns(taken, earlier, day)
      best_is_turn(slots[taken.size], request, need, day.team, taken)
    }
  }
}

proof fn plan_is_forecast(slots: [Slot], asking: [Request], day: Day) {
  require is_plan(slots, asking)
  require are_needed(asking, day) and are_in_order(asking, day) and leave_none_out(asking, day)
  claim is_forecast(slots, day)

  plan_takes_turns(slots, asking, day)
}

// Whether the request is for just what the card needs, wherever that is in the line.
spec fn speaks_for(request: Request, card: Card, team: Team, now: Minute) -> Bool {
  every place: Size {
    if need_of_card(card, place, team, now) is some(need) { expresses(request, need, team) }
  }
}

spec fn place_of(day: Day, request: Request) -> Int { day.need(request.job)?.rank.place else 0 }

// Whether these are one round's requests, in order.
spec fn is_round(asking: [Request], round: Int, day: Day) -> Bool {
  are_needed(asking, day)
    and are_in_order(asking, day)
    and every request in asking { day.need(request.job)?.rank.round == round }
}

proof fn keeps_places<T: Exact, U: Exact>(items: [T], f: fn(T) -> U?, place: fn(U) -> Int) {
  require every at, item in items {
    if f(item) is some(made) { place(made) == at }
  }

  decreases items.size

  spec all = items.filter_map(f)
  claim every made in all { place(made) < items.size }
  claim every later in 0..all.size {
    every earlier in 0..later { place(all[earlier]) < place(all[later]) }
  }

  if items.size > 0 { keeps_places(items[..items.size - 1], f, place) }
}

proof fn cuts_are_a_round(shop: Shop, now: Minute) {
  spec day = day_of(shop, now)
  claim is_round(
    shop.cards.filter_map(it => cut_under_way(it, shop.team, now)),
    turns.cuts_under_way,
    day,
  )

  keeps_places(shop.cards, it => cut_under_way(it, shop.team, now), it => place_of(day, it))
}

proof fn rests_are_a_round(shop: Shop, now: Minute) {
  spec day = day_of(shop, now)
  claim is_round(
    shop.breaks.filter_map(it => break_under_way(it, now)),
    turns.breaks_under_way,
    day,
  )

  keeps_places(shop.breaks, it => break_under_way(it, now), it => place_of(day, it))
}

proof fn line_is_a_round(shop: Shop, now: Minute) {
  spec day = day_of(shop, now)
  claim is_round(shop.cards.filter_map(it => walk_in(it, shop.team, now)), turns.walk_ins, day)

  keeps_places(shop.cards, it => walk_in(it, shop.team, now), it => place_of(day, it))
}

// Whether these are all for the diary, and those that are for the same time are in order.
spec fn are_entries(entries: [(Minute, Request)], day: Day) -> Bool {
  (every entry in entries {
    day.need(entry.1.job) is some(need)
      and expresses(entry.1, need, day.team)
      and need.rank.round == turns.diary
      and need.rank.at == entry.0
  })
    and every later in 0..entries.size {
      every earlier in 0..later {
        if entries[earlier].0 == entries[later].0 {
          day.goes_before(entries[earlier].1.job, entries[later].1.job)
        }
      }
    }
}

proof fn entries_are_for_diary(shop: Shop, now: Minute) {
  spec day = day_of(shop, now)
  spec booked = shop.cards.filter_map(it => appointment(it, shop.team, now))
  spec coming = shop.breaks.filter_map(it => coming_break(it, now))
  claim are_entries(booked + coming, day)

  prove are_entries(booked, day)
      and every entry in booked { day.need(entry.1.job)?.rank.is_break == false } by {
    keeps_places(shop.cards, it => appointment(it, shop.team, now), it => place_of(day, it.1))
  }

  prove are_entries(coming, day)
      and every entry in coming { day.need(entry.1.job)?.rank.is_break == true } by {
    keeps_places(shop.breaks, it => coming_break(it, now), it => place_of(day, it.1))
  }
}

proof fn diary_is_a_round(entries: [(Minute, Request)], day: Day) {
  require are_entries(entries, day)
  claim is_round(by_time(entries), turns.diary, day)

  sorted = entries.sorted_by(entry => entry.0)
  prove are_entries(sorted, day)
}

proof fn rounds_join(
  cuts: [Request],
  rests: [Request],
  diary: [Request],
  line: [Request],
  day: Day,
) {
  require is_round(cuts, turns.cuts_under_way, day) and is_round(rests, turns.breaks_under_way, day)
  require is_round(diary, turns.diary, day) and is_round(line, turns.walk_ins, day)
  claim are_needed(cuts + rests + diary + line, day)
  claim are_in_order(cuts + rests + diary + line, day)
}

proof fn slots_have_their_ranks(slots: [Slot], shop: Shop, now: Minute) {
  spec day = day_of(shop, now)

  require is_forecast(slots, day)

  claim every slot in slots {
    day.need(slot.job) is some(need)
      and is_under_way(shop, slot.job) == (need.rank.round < turns.diary)
      and pending_rank(shop, slot.job)
        == if need.rank.round == turns.diary { some(need.rank.at) } else { none }
  }
}

proof fn chairs_come_first(slots: [Slot], shop: Shop, now: Minute) {
  require is_forecast(slots, day_of(shop, now))
  claim every card in shop.cards {
    if card.stage is :in_chair(barber, since) {
      shop.team.pace_of(barber, card.order.service) is some(pace) and any slot in slots {
        (slot.job, slot.barber, slot.start) == (:cut(card.id), barber, now)
          and slot.end == if since + pace > now { since + pace } else { now + 3 }
      }
    }
  } by {
    if shop.cards.find_where(it => it.id == card.id) is some(place) {
      chair_comes_first(slots, shop, place, now)
    }
  }
}

proof fn chair_comes_first(slots: [Slot], shop: Shop, place: Size, now: Minute) {
  spec day = day_of(shop, now)

  require is_forecast(slots, day) and place < shop.cards.size

  spec card = shop.cards[place]
  claim if card.stage is :in_chair(barber, since) {
    shop.team.pace_of(barber, card.order.service) is some(pace) and any slot in slots {
      (slot.job, slot.barber, slot.start) == (:cut(card.id), barber, now)
        and slot.end == if since + pace > now { since + pace } else { now + 3 }
    }
  }

  needs_by_place(shop, now)
  if card.stage is :in_chair(barber, _) {
    prove shop.team.pace_of(barber, card.order.service) is not none
    prove day.need(:cut(card.id)) is some(need) and takes(day.team, need, barber) is not none
    if slots.find_where(slot => slot.job == :cut(card.id)) is some(at) {
      prove every slot in slots[..at] { slot.barber != barber }
      prove is_free(slots[..at], barber, now, now + slots[at].end - slots[at].start)
    }
  }
}

proof fn slots_suit_cards(slots: [Slot], shop: Shop, now: Minute) {
  spec day = day_of(shop, now)

  require is_forecast(slots, day)

  claim has_no_clash(slots)
  claim every slot in slots {
    every card in shop.cards {
      if slot.job == :cut(card.id) {
        shop.team.can_do(slot.barber, card.order.service)
          and if card.is_pending() {
            suits(slot, card)
              and slot.start >= now
              and slot.start >= (shop.team.start_of(slot.barber, now) else now)
              and shop.team.pace_of(slot.barber, card.order.service) == slot.end - slot.start
          }
      }
    }
  }

  claim every card in shop.cards {
    if has_place(card, now) and shop.team.can_serve(card.order.service, card.order.wanted) {
      any slot in slots { slot.job == :cut(card.id) }
    }
  } by {
    if shop.cards.find_where(it => it.id == card.id) is some(place) {
      card_is_due(shop, place, now)
    }
  }
}

pub proof fn card_is_due(shop: Shop, place: Size, now: Minute) {
  require place < shop.cards.size

  spec card = shop.cards[place]
  claim if has_place(card, now) and shop.team.can_serve(card.order.service, card.order.wanted) {
    day_of(shop, now).is_due(:cut(card.id))
  }

  if not card.is_pending() { return }

  prove if card.penciled_with(shop.team) is some(barber) {
    shop.team.pace_of(barber, card.order.service) is not none
  }
}

proof fn nobody_is_planned_twice(slots: [Slot], day: Day) {
  require is_forecast(slots, day)
  claim every id: Int { planned(slots, id) <= 1 }

  jobs_are_distinct(slots, day)
}
