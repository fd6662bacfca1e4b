// Who changes barber, written from README.md's rules and not from the code. turns.stet says what
// the forecast is while everyone stays with theirs. None of this file runs.
import ./planner { Job, Slot }
import ./turns {
  Day, Need, Rank, finish_for, is_forecast, is_free, is_turn, may_start, overtime, start_for, takes,
  wins_tie,
}

// Whether it's under way, an appointment or a break, and so goes before the walk-ins.
pub spec fn is_firm(job: Job, day: Day) -> Bool {
  day.need(job) is some(need) and need.rank.round <= turns.diary
}

pub spec fn diary_of(slots: [Slot], day: Day) -> [Slot] {
  slots.filter(slot => is_firm(slot.job, day))
}

// The back-to-back exception: someone behind `own` is fitted in ahead of two back to back who have
// priority over them.
pub spec fn is_back_to_back_exception(own: Slot, diary: [Slot], day: Day) -> Bool {
  any fitted_in in diary {
    any leader in diary {
      any follower in diary {
        own.barber == fitted_in.barber == leader.barber == follower.barber
          and own.start < fitted_in.start < leader.start
          and fitted_in.start < follower.start
          and leader.end == follower.start
          and day.goes_before(leader.job, fitted_in.job)
          and day.goes_before(follower.job, fitted_in.job)
      }
    }
  }
}

pub spec fn runs_over(slot: Slot, day: Day) -> Bool {
  day.need(slot.job) is some(need) and overtime(need.work, slot.barber, slot.end, day.team) > 0
}

// Whether a slot is sooner than `own`, or is just as soon and no longer runs past a finish.
pub spec fn improves_on(slot: Slot, own: Slot, day: Day) -> Bool {
  slot.start < own.start
    or (slot.start == own.start and runs_over(own, day) and not runs_over(slot, day))
}

// Whether a customer could leave their slot in the diary for this one, which is within hours.
pub spec fn is_better_gap(gap: Slot, diary: [Slot], day: Day) -> Bool {
  day.need(gap.job) is some(need)
    and need.work is :service(service, _)
    and day.team.pace_of(gap.barber, service) == gap.end - gap.start
    and gap.start >= need.ready
    and may_start(need.work, gap.barber, gap.start, day.team)
    and not runs_over(gap, day)
    and is_free(diary, gap.barber, gap.start, gap.end)
    and any own in diary {
      own.job == gap.job
        and improves_on(gap, own, day)
        and not is_back_to_back_exception(own, diary, day)
    }
}

// A job's time in the diary. Starting when it's suggested doesn't change that.
pub spec fn lasting_rank(job: Job, day: Day) -> Int? {
  need = try day.need(job)
  if need.rank.round == turns.diary { need.rank.at } else { need.was_at }
}

// Whether someone has been fitted in ahead of `own` and another, who are due no later than them.
pub spec fn is_passed(own: Slot, diary: [Slot], day: Day) -> Bool {
  any fitted_in in diary {
    any behind in diary {
      own.barber == fitted_in.barber == behind.barber
        and fitted_in.start < own.start < behind.start
        and lasting_rank(own.job, day) is some(own_rank)
        and lasting_rank(behind.job, day) is some(behind_rank)
        and lasting_rank(fitted_in.job, day) is some(fitted_in_rank)
        and own_rank <= behind_rank <= fitted_in_rank
    }
  }
}

// Whether it's only because of hours that a customer would leave `own` for the gap.
pub spec fn is_for_hours(gap: Slot, own: Slot, day: Day) -> Bool {
  own.start == gap.start
    or (day.need(own.job) is some(need) and start_for(need.work, own.barber, day.team) == own.start)
}

// The hours exception: such a customer may have nobody just ahead of them, so leaving could open up
// an earlier gap too.
pub spec fn is_hours_exception(gap: Slot, diary: [Slot], day: Day) -> Bool {
  any own in diary {
    own.job == gap.job and is_for_hours(gap, own, day) and is_passed(own, diary, day)
  }
}

pub spec fn is_opening(gap: Slot, diary: [Slot], day: Day) -> Bool {
  day.need(gap.job) is some(need)
    and need.is_movable
    and is_better_gap(gap, diary, day)
    and not is_hours_exception(gap, diary, day)
}

// The soonest start goes first, then whoever has priority, and then the barber who's listed first.
pub spec fn is_taken_before(a: Slot, b: Slot, day: Day) -> Bool {
  if a.start != b.start { return a.start < b.start }
  if a.job != b.job { return day.goes_before(a.job, b.job) }
  a.barber == b.barber or day.team.listed_at(a.barber) < day.team.listed_at(b.barber)
}

pub spec fn is_first_opening(gap: Slot, diary: [Slot], day: Day) -> Bool {
  is_opening(gap, diary, day) and every other: Slot {
    if is_opening(other, diary, day) { is_taken_before(gap, other, day) }
  }
}

pub spec fn has_no_opening(slots: [Slot], day: Day) -> Bool {
  every gap: Slot { not is_opening(gap, diary_of(slots, day), day) }
}

// Whether `day` is `was` with everyone who takes anyone penciled in as these slots have them.
pub spec fn is_penciled_in(slots: [Slot], was: Day, day: Day) -> Bool {
  identical(day.team, was.team)
    and (every slot in slots {
      was.need(slot.job) is some(need)
        and day.need(slot.job)
          == if need.is_movable { Need { ..need, barber: slot.barber } } else { need }
    })
    and every job: Job {
      day.need(job) == was.need(job) or any slot in slots { slot.job == job }
    }
}

// The time in the diary that's just after this slot's job, if that's waiting ahead of the gap.
pub spec fn time_behind(slot: Slot, gap: Slot, day: Day) -> Int? {
  need = try day.need(slot.job)
  is_ahead = slot.barber == gap.barber and slot.start < gap.start
  if is_ahead and need.rank.round == turns.diary { need.rank.at + 1 } else { none }
}

// Whether `day` is `was` with the gap's customer penciled in for it. They drop just far enough in
// priority to be behind all that's ahead of the gap.
pub spec fn has_moved_to(gap: Slot, diary: [Slot], was: Day, day: Day) -> Bool {
  identical(day.team, was.team)
    and (every job: Job { job == gap.job or day.need(job) == was.need(job) })
    and was.need(gap.job) is some(before)
    and day.need(gap.job) is some(need)
    and need
      == Need { ..before, barber: gap.barber, rank: Rank { ..before.rank, at: need.rank.at } }
    and need.rank.at >= before.rank.at
    and (every slot in diary {
      if time_behind(slot, gap, was) is some(at) { need.rank.at >= at }
    })
    and (need.rank.at == before.rank.at
      or any slot in diary { time_behind(slot, gap, was) == need.rank.at })
}

// The shop on the way to its forecast, and the opening that has just been taken, if one has.
pub spec data Draft { day: Day, slots: [Slot], taken: Slot? }

pub spec data Drafts { all: [Draft] }

pub spec fn follows(draft: Draft, last: Draft) -> Bool {
  opaque

  diary = diary_of(last.slots, last.day)
  draft.taken is some(gap)
    and is_first_opening(gap, diary, last.day)
    and has_moved_to(gap, diary, last.day, draft.day)
}

// Everyone starts out with their own barber, and then the first opening is taken each time.
pub spec fn are_drafts(drafts: [Draft], was: Day) -> Bool {
  drafts.size > 0
    and is_forecast(drafts[0].slots, was)
    and is_penciled_in(drafts[0].slots, was, drafts[0].day)
    and (every draft in drafts { is_forecast(draft.slots, draft.day) })
    and every at in 1..drafts.size { follows(drafts[at], drafts[at - 1]) }
}

// Whether `was` comes to `day` once there's no opening left, and has these slots then.
pub spec fn settles(was: Day, day: Day, slots: [Slot]) -> Bool {
  opaque

  has_no_opening(slots, day) and any drafts: Drafts {
    are_drafts(drafts.all, was)
      and drafts.all.last() is some(last)
      and identical(last.day, day)
      and last.slots == slots
  }
}

// Whether all but the walk-ins have the slot that they had, or one that improves on it.
pub spec fn delays_only_walk_ins(before: [Slot], after: [Slot], day: Day) -> Bool {
  every was in before {
    if is_firm(was.job, day) {
      any slot in after {
        slot == was or (slot.job == was.job and improves_on(slot, was, day))
      }
    }
  }
}

// With no hours set, a turn is just the earliest gap, and an opening is just a sooner start.
pub proof fn no_hours_change_nothing(slot: Slot, need: Need, taken: [Slot], day: Day) {
  spec team = day.team

  require every barber: Int {
    start_for(need.work, barber, team) is none and finish_for(need.work, barber, team) is none
  }

  spec is_gap = takes(team, need, slot.barber) == slot.end - slot.start
    and slot.start >= need.ready
    and is_free(taken, slot.barber, slot.start, slot.end)
  claim is_turn(slot, need, team, taken)
    == (is_gap and every barber: Int {
      every start: Int {
        if takes(team, need, barber) is some(minutes)
            and need.ready <= start <= slot.start
            and is_free(taken, barber, start, start + minutes) {
          start == slot.start and wins_tie(team, slot.barber, barber)
        }
      }
    })

  claim every own in taken {
    is_only_slot = every other in taken { (other.job == slot.job) == (other == own) }
    if day.need(slot.job) == need and need.work is :service(service, _) and is_only_slot {
      is_opening(slot, taken, day)
        == (need.is_movable
          and team.pace_of(slot.barber, service) == slot.end - slot.start
          and need.ready <= slot.start < own.start
          and is_free(taken, slot.barber, slot.start, slot.end)
          and not is_back_to_back_exception(own, taken, day))
    }
  }
}
