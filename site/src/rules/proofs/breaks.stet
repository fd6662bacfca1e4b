part of seating

// The proof that starting a break in its planned minute changes no slot.
import ../shop { started }
import ../turns { Need, Rank }

// Whether the days differ only in the numbers of their jobs' places, and not in their order.
spec fn are_in_same_order(was: Day, day: Day) -> Bool {
  identical(day.team, was.team)
    and (every job: Job {
      day.need(job) == was.need(job)
        or (was.need(job) is some(before)
          and day.need(job) is some(need)
          and need == Need { ..before, rank: Rank { ..before.rank, place: need.rank.place } })
    })
    and every a: Job {
      every b: Job { day.goes_before(a, b) == was.goes_before(a, b) }
    }
}

proof fn only_order_counts(slots: [Slot], was: Day, day: Day) {
  require are_in_same_order(was, day) and is_forecast(slots, day)
  claim is_forecast(slots, was)
  claim if has_no_opening(slots, was) { has_no_opening(slots, day) }

  prove every gap: Slot {
    if is_opening(gap, diary_of(slots, day), day) { is_opening(gap, diary_of(slots, was), was) }
  } by {
    gap_was_there(gap, slots, was, slots, day)
  }
}

// Starting a break also forgets the barber's earlier ones, which are over.
proof fn forgetting_keeps_order(was: Day, day: Day, id: Int, barber: Int) {
  require identical(day, Day {
    ..was,
    breaks: was.breaks.filter(it => it.id == id or it.barber != barber or not it.has_started),
  })

  require every i, a in was.breaks {
    every j, b in was.breaks { i == j or a.id != b.id }
  }

  require every rest in was.breaks {
    rest.id == id
      or rest.barber != barber
      or not rest.has_started
      or rest.at + rest.minutes <= was.now
  }

  claim are_in_same_order(was, day)
}

// A break that's planned for an empty chair has yet to start, and nothing is planned for the past.
proof fn due_break_is_waiting(shop: Shop, before: Settled, own: Slot, barber: Int, now: Minute) {
  require has_settled(before, shop, now) and before.slots.has(own) and own.job is :rest(_)
  require shop.running_break(barber, now) is none and any slot in before.slots {
    (slot.job, slot.barber) == (own.job, barber) and slot.start <= now
  }

  claim (own.barber, own.start) == (barber, now)
  claim any rest in shop.breaks {
    own.job == :rest(rest.id) and rest.barber == barber and not rest.has_started
  }
}

proof fn break_moves_nobody(
  shop: Shop,
  before: Settled,
  after: Shop,
  own: Slot,
  stayed: [Slot],
  again: Settled,
  now: Minute,
) {
  spec (was, day, slots) = (day_of(before.shop, now), day_of(after, now), before.slots)

  require has_settled(before, shop, now) and has_settled(again, after, now)
  require is_forecast(stayed, day) and slots.has(own) and own.start == now
  require own.job is :rest(id) and has_begun(before.shop, after, id, own.barber, now)
  require shop.running_break(own.barber, now) is none

  claim every slot in slots { again.slots.has(slot) }

  :rest(id) = own.job else return
  begun = Day {
    ..was,
    breaks: was.breaks.map(it => if it.id == id { started(it, now) } else { it }),
  }

  forgetting_keeps_order(begun, day, id, own.barber)
  only_order_counts(stayed, begun, day)
  needs_by_place(before.shop, now)
  prove every job: Job { job == own.job or begun.need(job) == was.need(job) }
  starting_keeps_slots(own, slots, was, stayed, begun)
  no_opening_is_made(own, slots, was, stayed, begun, now)
  settling_delays_nobody(stayed, day, day_of(again.shop, now), again.slots)
}
