// What follows from taking one opening after another. None of this file runs.
import ../late { Settled, has_settled }
import ../openings {
  Draft, Drafts, are_drafts, delays_only_walk_ins, diary_of, follows, is_back_to_back_exception,
  has_moved_to, has_no_opening, improves_on, is_firm, is_first_opening, is_opening, is_passed,
  is_penciled_in, is_better_gap, is_hours_exception, settles, time_behind, lasting_rank,
}
import ../planner { Job, Minute, Slot }
import ../shop { Shop }
import ../turns { Day, Need, Rank, day_of, is_forecast }
import ./changes {
  ahead_of, forecasts_agree, is_settled, jobs_are_distinct, keeps_turn, settled_slots_stay,
}
import ./leaving { is_pinned, needs_are_sound, opening_delays_nobody }

// Whether nothing differs but the barbers and the turns of the appointments that take anyone.
pub spec fn differs_in_pencils(was: Day, day: Day) -> Bool {
  identical(day.team, was.team) and every job: Job {
    day.need(job) == was.need(job)
      or (was.need(job) is some(before)
        and before.is_movable
        and day.need(job) is some(need)
        and need
          == Need { ..before, barber: need.barber, rank: Rank { ..before.rank, at: need.rank.at } })
  }
}

pub spec fn have_same_jobs(was: Day, day: Day) -> Bool {
  every job: Job { day.is_due(job) == was.is_due(job) }
}

proof fn drafts_are_pinned(drafts: [Draft], was: Day, at: Int) {
  require are_drafts(drafts, was) and 0 <= at < drafts.size
  decreases at
  claim is_pinned(drafts[at].slots, drafts[at].day) and differs_in_pencils(was, drafts[at].day)
  claim have_same_jobs(was, drafts[at].day)
  claim if at > 0 {
    delays_only_walk_ins(drafts[at - 1].slots, drafts[at].slots, was)
      and drafts[at].taken is some(gap)
      and any slot in drafts[at].slots { slot.job == gap.job and slot.start <= gap.start }
  }

  if at == 0 { return }
  (last, draft) = (drafts[at - 1], drafts[at])
  drafts_are_pinned(drafts, was, at - 1)
  gap = draft.taken else return
  opening_delays_nobody(gap, last.slots, last.day, draft.slots, draft.day)
}

proof fn drafts_improve(drafts: [Draft], was: Day, from: Int, to: Int) {
  require are_drafts(drafts, was) and 0 <= from <= to < drafts.size
  decreases to
  claim delays_only_walk_ins(drafts[from].slots, drafts[to].slots, was)

  if from == to { return }
  drafts_improve(drafts, was, from, to - 1)
  drafts_are_pinned(drafts, was, to)
}

spec fn end_in(drafts: [Draft], was: Day, day: Day, slots: [Slot]) -> Bool {
  are_drafts(drafts, was)
    and identical(drafts[drafts.size - 1].day, day)
    and drafts[drafts.size - 1].slots == slots
    and has_no_opening(slots, day)
}

pub proof fn settling_pencils_in(was: Day, day: Day, slots: [Slot]) {
  require settles(was, day, slots)
  claim is_forecast(slots, day) and has_no_opening(slots, day)
  claim differs_in_pencils(was, day) and have_same_jobs(was, day)

  prove every drafts: Drafts {
    if end_in(drafts.all, was, day, slots) {
      differs_in_pencils(was, day) and have_same_jobs(was, day)
    }
  } by {
    drafts_are_pinned(drafts.all, was, drafts.all.size - 1)
  }
}

// `stayed` is what the slots would be if nobody left their barber.
pub proof fn settling_delays_nobody(stayed: [Slot], was: Day, day: Day, slots: [Slot]) {
  require is_forecast(stayed, was) and settles(was, day, slots)
  claim delays_only_walk_ins(stayed, slots, was)
  claim if has_no_opening(stayed, was) { slots == stayed }

  prove every drafts: Drafts {
    if end_in(drafts.all, was, day, slots) {
      delays_only_walk_ins(stayed, slots, was)
        and if has_no_opening(stayed, was) { slots == stayed }
    }
  } by {
    forecasts_agree(stayed, drafts.all[0].slots, was)
    drafts_improve(drafts.all, was, 0, drafts.all.size - 1)
    if drafts.all.size > 1 { first_move_is_open(drafts.all, was) }
  }
}

proof fn first_move_is_open(drafts: [Draft], was: Day) {
  require are_drafts(drafts, was) and drafts.size > 1
  claim not has_no_opening(drafts[0].slots, was)

  first = drafts[0]
  prove follows(drafts[1], first)
  gap = drafts[1].taken else return
  gap_was_there(gap, first.slots, was, first.slots, first.day)
}

// Whether the two have the same diary, and it's in the same order after this minute.
pub spec fn share_a_diary(before: [Slot], was: Day, after: [Slot], day: Day, now: Int) -> Bool {
  identical(day.team, was.team)
    and (every slot in before {
      not is_firm(slot.job, was)
        or (after.has(slot)
          and is_firm(slot.job, day)
          and lasting_rank(slot.job, day) == lasting_rank(slot.job, was))
    })
    and every a in before {
      every b in before {
        if is_firm(b.job, was)
            and a.start > now
            and b.start > now
            and was.goes_before(a.job, b.job) {
          day.goes_before(a.job, b.job)
        }
      }
    }
}

// A gap that a customer could leave for on `day` is one that they could on `was` too.
pub proof fn gap_was_there(gap: Slot, before: [Slot], was: Day, after: [Slot], day: Day) {
  require is_better_gap(gap, diary_of(after, day), day)
  require share_a_diary(before, was, after, day, gap.start)
  require every slot in after {
    if slot.job == gap.job { before.has(slot) and is_firm(slot.job, was) }
  }

  require was.need(gap.job) is some(earlier)
    and day.need(gap.job) is some(need)
    and earlier.work == need.work
    and earlier.ready <= gap.start
  claim is_better_gap(gap, diary_of(before, was), was)
  claim if is_hours_exception(gap, diary_of(before, was), was) {
    is_hours_exception(gap, diary_of(after, day), day)
  }

  (old_diary, diary) = (diary_of(before, was), diary_of(after, day))
  prove every slot in old_diary {
    diary.has(slot) and lasting_rank(slot.job, day) == lasting_rank(slot.job, was)
  }

  prove every slot in old_diary {
    if is_passed(slot, old_diary, was) { is_passed(slot, diary, day) }
  }

  own = diary.first_where(
    it => it.job == gap.job
      and improves_on(gap, it, day)
      and not is_back_to_back_exception(it, diary, day)
  ) else return
  prove old_diary.has(own) and not is_back_to_back_exception(own, old_diary, was)
}

// Whether the days differ only in their walk-ins, and in return times that these slots allow.
pub spec fn are_alike(a: Day, b: Day, slots: [Slot]) -> Bool {
  identical(a.team, b.team) and every job: Job {
    if is_firm(job, a) or is_firm(job, b) {
      a.need(job) is some(first)
        and b.need(job) is some(second)
        and second == Need { ..first, ready: second.ready }
        and first.ready <= second.ready
        and every slot in slots { slot.job != job or second.ready <= slot.start }
    }
  }
}

spec fn have_same_diary(a: Draft, b: Draft) -> Bool {
  are_alike(a.day, b.day, a.slots)
    and (every slot in a.slots { not is_firm(slot.job, a.day) or b.slots.has(slot) })
    and every slot in b.slots { not is_firm(slot.job, b.day) or a.slots.has(slot) }
}

proof fn slot_stays_settled(at: Int, slots: [Slot], a: Day, b: Day) {
  require is_forecast(slots, a) and are_alike(a, b, slots)
  require 0 <= at < slots.size and is_firm(slots[at].job, a)
  claim is_settled(slots[at], diary_of(slots, a), b)

  slot = slots[at]
  ahead = ahead_of(slot.job, diary_of(slots, a), b)
  prove every job: Job { b.goes_before(job, slot.job) == a.goes_before(job, slot.job) }
  prove every other in ahead { slots[..at].has(other) }
  if a.need(slot.job) is some(first) and b.need(slot.job) is some(second) {
    keeps_turn(slot, first, second, b.team, slots[..at], ahead)
  }
}

proof fn diaries_agree(a: Draft, b: Draft) {
  require is_forecast(a.slots, a.day) and is_forecast(b.slots, b.day)
  require are_alike(a.day, b.day, a.slots)
  claim have_same_diary(a, b)

  prove every at, slot in a.slots {
    if is_firm(slot.job, a.day) { is_settled(slot, diary_of(a.slots, a.day), b.day) }
  } by {
    slot_stays_settled(at, a.slots, a.day, b.day)
  }

  settled_slots_stay(diary_of(a.slots, a.day), b.slots, b.day)
  jobs_are_distinct(b.slots, b.day)
}

proof fn opening_is_shared(gap: Slot, a: Draft, b: Draft) {
  require have_same_diary(a, b)
  claim is_opening(gap, diary_of(b.slots, b.day), b.day)
    == (is_opening(gap, diary_of(a.slots, a.day), a.day)
      and b.day.need(gap.job) is some(need)
      and need.ready <= gap.start)

  if is_opening(gap, diary_of(b.slots, b.day), b.day) {
    gap_was_there(gap, a.slots, a.day, b.slots, b.day)
  } else if is_opening(gap, diary_of(a.slots, a.day), a.day)
      and b.day.need(gap.job) is some(need)
      and need.ready <= gap.start {
    gap_was_there(gap, b.slots, b.day, a.slots, a.day)
  }
}

// Whether everyone's return time on `day` allows the draft's slots, and the opening that it took.
spec fn is_back_for(draft: Draft, day: Day) -> Bool {
  every slot in draft.slots {
    if is_firm(slot.job, day) and day.need(slot.job) is some(need) { need.ready <= slot.start }
  }
}

proof fn same_move_follows(a: Draft, next_a: Draft, b: Draft, next_b: Draft) {
  require have_same_diary(a, b) and follows(next_a, a) and follows(next_b, b)
  require is_back_for(next_a, b.day)
    and next_a.taken is some(gap)
    and any slot in next_a.slots { slot.job == gap.job and slot.start <= gap.start }

  claim are_alike(next_a.day, next_b.day, next_a.slots)

  (some(gap), some(other)) = (next_a.taken, next_b.taken) else return
  (diary_a, diary_b) = (diary_of(a.slots, a.day), diary_of(b.slots, b.day))
  prove is_first_opening(gap, diary_a, a.day) and has_moved_to(gap, diary_a, a.day, next_a.day)
  prove is_first_opening(other, diary_b, b.day) and has_moved_to(other, diary_b, b.day, next_b.day)
  prove is_firm(gap.job, a.day) and is_firm(other.job, b.day)
  opening_is_shared(gap, a, b)
  opening_is_shared(other, a, b)
  prove is_opening(gap, diary_b, b.day) and is_opening(other, diary_a, a.day)
  prove gap == other
  prove every slot in diary_a {
    diary_b.has(slot) and time_behind(slot, gap, a.day) == time_behind(slot, gap, b.day)
  }

  prove every slot in diary_b { diary_a.has(slot) }
  prove next_a.day.need(gap.job)?.rank == next_b.day.need(gap.job)?.rank
}

// Whether each of the first day's drafts has slots that the second day's return times allow.
spec fn run_alike(a: [Draft], was: Day, b: [Draft], other: Day) -> Bool {
  are_drafts(a, was)
    and are_drafts(b, other)
    and are_alike(was, other, a[0].slots)
    and every draft in a { is_back_for(draft, other) }
}

proof fn drafts_agree(a: [Draft], was: Day, b: [Draft], other: Day, at: Int) {
  require run_alike(a, was, b, other) and 0 <= at < min(a.size, b.size)
  decreases at
  claim have_same_diary(a[at], b[at])

  if at == 0 {
    diaries_agree(Draft { ..a[0], day: was }, Draft { ..b[0], day: other })
    pencils_agree(a[0].slots, was, a[0].day, b[0].slots, other, b[0].day)
  } else {
    drafts_agree(a, was, b, other, at - 1)
    drafts_are_pinned(a, was, at)
    drafts_are_pinned(b, other, at - 1)
    same_move_follows(a[at - 1], a[at], b[at - 1], b[at])
  }
}

proof fn pencils_agree(slots_a: [Slot], was_a: Day, a: Day, slots_b: [Slot], was_b: Day, b: Day) {
  require have_same_diary(
    Draft { day: was_a, slots: slots_a, taken: none },
    Draft { day: was_b, slots: slots_b, taken: none },
  )
  require is_penciled_in(slots_a, was_a, a) and is_penciled_in(slots_b, was_b, b)
  claim are_alike(a, b, slots_a)

  prove every job: Job {
    if is_firm(job, was_a) {
      (any slot in slots_a { slot.job == job }) == any slot in slots_b { slot.job == job }
    }
  }
}

proof fn endings_agree(a: [Draft], was: Day, b: [Draft], other: Day) {
  require are_drafts(a, was) and are_drafts(b, other)

  spec (end_a, end_b) = (a[a.size - 1], b[b.size - 1])

  require are_alike(was, other, end_a.slots)
  require has_no_opening(end_a.slots, end_a.day) and has_no_opening(end_b.slots, end_b.day)

  claim are_alike(end_a.day, end_b.day, end_a.slots)

  prove every at, draft in a { is_back_for(draft, other) } by {
    drafts_improve(a, was, at, a.size - 1)
  }

  at = min(a.size, b.size) - 1
  drafts_agree(a, was, b, other, at)
  if a.size > b.size and a[at + 1].taken is some(gap) {
    drafts_are_pinned(a, was, at + 1)
    drafts_are_pinned(b, other, at)
    opening_is_shared(gap, a[at], b[at])
    prove is_opening(gap, diary_of(b[at].slots, b[at].day), b[at].day)
  }

  if b.size > a.size and b[at + 1].taken is some(gap) { opening_is_shared(gap, a[at], b[at]) }
}

// Neither the walk-ins, nor being out until one's turn, make any difference to who moves.
pub proof fn alike_days_settle_alike(
  was: Day,
  a: Day,
  slots: [Slot],
  other: Day,
  b: Day,
  again: [Slot],
) {
  require settles(was, a, slots) and settles(other, b, again) and are_alike(was, other, slots)
  claim is_forecast(slots, a) and is_forecast(again, b) and identical(a.team, b.team)
  claim differs_in_pencils(was, a) and differs_in_pencils(other, b) and are_alike(a, b, slots)
  claim every job: Job {
    other.need(job) != was.need(job) or b.need(job) == a.need(job)
  }

  settling_pencils_in(was, a, slots)
  settling_pencils_in(other, b, again)
  prove every first: Drafts {
    every second: Drafts {
      if end_in(first.all, was, a, slots) and end_in(second.all, other, b, again) {
        are_alike(a, b, slots)
      }
    }
  } by {
    endings_agree(first.all, was, second.all, other)
  }
}

// A day has only one forecast.
pub proof fn day_settles_one_way(was: Day, a: Day, slots: [Slot], b: Day, again: [Slot]) {
  require settles(was, a, slots) and settles(was, b, again)
  claim again == slots

  settling_pencils_in(was, a, slots)
  alike_days_settle_alike(was, a, slots, was, b, again)
  forecasts_agree(again, slots, b)
}

pub proof fn same_needs_are_alike(shop: Shop, after: Shop, before: Settled, now: Minute) {
  spec (first, second) = (day_of(shop, now), day_of(after, now))

  require has_settled(before, shop, now) and identical(after.team, shop.team)
  require every job: Job {
    second.need(job) == first.need(job) or not (is_firm(job, first) or is_firm(job, second))
  }

  claim are_alike(first, second, before.slots)
}
