// Which slots of a forecast stay as they are when the day changes. None of this file runs.
import ../card { Card }
import ../planner { Job, Minute, Slot, is_clear_of }
import ../shop { Shop }
import ../team { Team }
import ../turns {
  Day, Need, day_of, is_forecast, is_free, is_turn, may_start, need_of_break, need_of_card, takes,
}

// A job has only one turn in the same gaps.
proof fn one_turn(a: Slot, b: Slot, need: Need, team: Team, taken: [Slot], same: [Slot]) {
  require a.job == b.job and is_turn(a, need, team, taken) and is_turn(b, need, team, same)
  require (every slot in taken { same.has(slot) }) and every slot in same { taken.has(slot) }
  claim a == b
}

pub spec fn ahead_of(job: Job, slots: [Slot], day: Day) -> [Slot] {
  slots.filter(slot => day.goes_before(slot.job, job))
}

// Whether the slot is its job's turn among `slots`, which have every job that goes before it.
pub spec fn is_settled(slot: Slot, slots: [Slot], day: Day) -> Bool {
  day.need(slot.job) is some(need)
    and is_turn(slot, need, day.team, ahead_of(slot.job, slots, day))
    and every job: Job {
      if day.is_due(job) and day.goes_before(job, slot.job) {
        any other in slots { other.job == job }
      }
    }
}

// Slots that are settled among themselves are in the forecast.
pub proof fn settled_slots_stay(known: [Slot], slots: [Slot], day: Day) {
  require is_forecast(slots, day) and every slot in known { is_settled(slot, known, day) }
  claim every slot in known { slots.has(slot) }

  agree_up_to(known, slots, day, slots.size)
}

proof fn agree_up_to(known: [Slot], slots: [Slot], day: Day, count: Int) {
  require is_forecast(slots, day) and every slot in known { is_settled(slot, known, day) }
  require 0 <= count <= slots.size
  decreases count
  claim every slot in slots[..count] {
    every other in known { other.job != slot.job or other == slot }
  }

  if count == 0 { return }
  (last, taken) = (slots[count - 1], slots[..count - 1])
  agree_up_to(known, slots, day, count - 1)
  prove every slot in known { day.is_due(slot.job) }
  prove every slot in slots { day.is_due(slot.job) }
  prove every other in known {
    if other.job == last.job { other == last }
  } by {
    ahead = ahead_of(last.job, known, day)
    prove every slot in ahead { taken.has(slot) }
    if day.need(last.job) is some(need) { one_turn(last, other, need, day.team, taken, ahead) }
  }
}

pub proof fn jobs_are_distinct(slots: [Slot], day: Day) {
  require is_forecast(slots, day)
  claim every i, a in slots {
    every j, b in slots { i == j or a.job != b.job }
  }
}

// A day has only one forecast.
pub proof fn forecasts_agree(a: [Slot], b: [Slot], day: Day) {
  require is_forecast(a, day) and is_forecast(b, day)
  claim a == b

  starts_agree(a, b, day, min(a.size, b.size))
  prove if a.size > b.size {
    not (any slot in b { slot.job == a[b.size].job })
  }
}

proof fn starts_agree(a: [Slot], b: [Slot], day: Day, count: Int) {
  require is_forecast(a, day) and is_forecast(b, day) and 0 <= count <= min(a.size, b.size)
  decreases count
  claim a[..count] == b[..count]

  if count == 0 { return }
  last = count - 1
  starts_agree(a, b, day, last)
  prove day.is_due(a[last].job) and day.is_due(b[last].job)
  prove a[last].job == b[last].job
  if day.need(a[last].job) is some(need) {
    one_turn(a[last], b[last], need, day.team, a[..last], b[..last])
  }
}

// Whether a need can only be met by this slot, as long as that's free.
pub spec fn pins(need: Need, slot: Slot, team: Team) -> Bool {
  need.ready == slot.start
    and takes(team, need, slot.barber) == slot.end - slot.start
    and need.barber == slot.barber
    and may_start(need.work, slot.barber, slot.start, team)
}

// Whether a need has only changed in ways that lead to the slot that it had.
pub spec fn still_leads_to(slot: Slot, was: Need, need: Need) -> Bool {
  need.rank == was.rank
    and need.work == was.work
    and (need.barber == was.barber or need.barber == slot.barber)
    and was.ready <= need.ready <= slot.start
}

// A job keeps its turn when times that it wasn't using are taken.
pub proof fn keeps_turn(
  slot: Slot,
  was: Need,
  need: Need,
  team: Team,
  taken: [Slot],
  more: [Slot],
) {
  require is_turn(slot, was, team, taken) and still_leads_to(slot, was, need)
  require (every other in taken { more.has(other) })
    and is_free(more, slot.barber, slot.start, slot.end)
  claim is_turn(slot, need, team, more)
}

pub spec fn keeps_need(slot: Slot, was: Day, day: Day) -> Bool {
  was.need(slot.job) is some(before)
    and day.need(slot.job) is some(need)
    and still_leads_to(slot, before, need)
}

// The forecast stays as it is if no job is new, and each still leads to its slot.
pub proof fn forecast_stays(slots: [Slot], was: Day, day: Day) {
  require is_forecast(slots, was) and identical(day.team, was.team)
  require every slot in slots { keeps_need(slot, was, day) }
  require every job: Job {
    if day.is_due(job) { was.is_due(job) }
  }

  claim is_forecast(slots, day)
}

// Whether `day` has the same shop, and starts with the same cards, whatever is on them.
pub spec fn starts_with_line(was: Day, day: Day) -> Bool {
  identical(day.team, was.team)
    and identical(day.breaks, was.breaks)
    and day.now == was.now
    and day.cards.size >= was.cards.size
    and every at, card in was.cards { day.cards[at].id == card.id }
}

pub spec fn has_distinct_ids(cards: [Card]) -> Bool {
  every i, a in cards {
    every j, b in cards { i == j or a.id != b.id }
  }
}

// What each job needs, by the card or the break that it's for.
pub proof fn needs_by_place(shop: Shop, now: Minute) {
  claim every place, card in shop.cards {
    day_of(shop, now).need(:cut(card.id)) == need_of_card(card, place, shop.team, now)
  }

  claim every place, rest in shop.breaks {
    day_of(shop, now).need(:rest(rest.id)) == need_of_break(rest, place, now)
  }

  claim every job: Job {
    day_of(shop, now).need(job) is none
      or (any card in shop.cards { job == :cut(card.id) })
      or any rest in shop.breaks { job == :rest(rest.id) }
  }
}

// The same for two days, whose lines start alike.
pub proof fn needs_by_card(was: Day, day: Day) {
  require starts_with_line(was, day) and has_distinct_ids(day.cards)
  claim every at, card in was.cards {
    was.need(:cut(card.id)) == need_of_card(card, at, was.team, was.now)
  }

  claim every at, card in day.cards {
    day.need(:cut(card.id)) == need_of_card(card, at, day.team, day.now)
  }

  claim every job: Job {
    day.need(job) == was.need(job) or any card in day.cards { job == :cut(card.id) }
  }

  claim every at in was.cards.size..day.cards.size { was.need(:cut(day.cards[at].id)) is none }
}

// Whether every job but the gap's still leads to its slot, and none of the first `count` is in the
// gap's way. If the gap's job had one of those, it keeps it and doesn't drop behind anyone.
pub spec fn leaves_room(gap: Slot, count: Int, before: [Slot], was: Day, day: Day) -> Bool {
  0 <= count <= before.size
    and identical(day.team, was.team)
    and (every slot in before { slot.job == gap.job or keeps_need(slot, was, day) })
    and (every job: Job {
      if job != gap.job and day.is_due(job) { was.is_due(job) }
    })
    and every at in 0..count {
      if before[at].job == gap.job {
        before[at] == gap
          and every later in at + 1..count { day.goes_before(gap.job, before[later].job) }
      } else {
        is_clear_of(gap, before[at].barber, before[at].start, before[at].end)
      }
    }
}

// A job that's new or has changed gets `gap`, and the first `count` slots stay.
pub proof fn gap_is_filled(
  gap: Slot,
  count: Int,
  before: [Slot],
  was: Day,
  after: [Slot],
  day: Day,
) {
  require is_forecast(before, was)
    and is_forecast(after, day)
    and leaves_room(gap, count, before, was, day)
  require day.need(gap.job) is some(need)
    and is_turn(gap, need, day.team, ahead_of(gap.job, before[..count], day))
  require every slot in before[count..] { not day.goes_before(slot.job, gap.job) }
  claim after.has(gap) and every slot in before[..count] { after.has(slot) }

  known = before[..count] + [gap]
  prove is_settled(gap, known, day)

  prove every at in 0..count {
    if before[at].job != gap.job { is_settled(before[at], known, day) }
  } by {
    stays_settled(at, gap, count, before, was, day)
  }

  settled_slots_stay(known, after, day)
}

proof fn stays_settled(at: Int, gap: Slot, count: Int, before: [Slot], was: Day, day: Day) {
  require is_forecast(before, was) and leaves_room(gap, count, before, was, day)
  require 0 <= at < count and before[at].job != gap.job
  claim is_settled(before[at], before[..count] + [gap], day)

  (slot, known) = (before[at], before[..count] + [gap])
  ahead = ahead_of(slot.job, known, day)
  prove every index, other in before {
    if other.job != gap.job { day.goes_before(other.job, slot.job) == (index < at) }
  }

  if was.need(slot.job) is some(earlier) and day.need(slot.job) is some(need) {
    keeps_turn(slot, earlier, need, day.team, before[..at], ahead)
  }
}
