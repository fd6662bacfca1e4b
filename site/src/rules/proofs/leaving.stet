// The proof that taking an opening makes no appointment or break later. None of this file runs.
import ../openings {
  delays_only_walk_ins, diary_of, is_back_to_back_exception, has_moved_to, improves_on, is_firm,
  is_for_hours, is_opening, is_passed, time_behind,
}
import ../planner { Job, Minute, Slot, is_clear_of }
import ../turns { Day, Need, is_forecast, is_free, is_turn, may_start, start_for, takes }
import ./changes { jobs_are_distinct }

// Whether all but the walk-ins have just the one barber, and only appointments can change theirs.
pub spec fn is_pinned(slots: [Slot], day: Day) -> Bool {
  every slot in slots {
    day.need(slot.job) is some(need)
      and (need.rank.round > turns.diary or need.barber == slot.barber)
      and (not need.is_movable or need.rank.round == turns.diary)
  }
}

// A forecast's slot is the earliest that those with priority have left, whatever their order.
spec fn is_earliest(slot: Slot, slots: [Slot], day: Day) -> Bool {
  day.need(slot.job) is some(need)
    and slot.start >= need.ready
    and slot.start < slot.end
    and takes(day.team, need, slot.barber) == slot.end - slot.start
    and may_start(need.work, slot.barber, slot.start, day.team)
    and every start: Int {
      if need.ready <= start < slot.start and may_start(need.work, slot.barber, start, day.team) {
        any other in slots {
          day.goes_before(other.job, slot.job)
            and not is_clear_of(other, slot.barber, start, start + slot.end - slot.start)
        }
      }
    }
}

spec fn is_tidy(slots: [Slot], day: Day) -> Bool {
  every a in slots {
    every b in slots {
      a == b
        or (a.job != b.job
          and is_clear_of(a, b.barber, b.start, b.end)
          and (day.goes_before(a.job, b.job) or day.goes_before(b.job, a.job)))
    }
  }
}

proof fn forecast_is_tidy(slots: [Slot], day: Day) {
  require is_forecast(slots, day)
  claim is_tidy(slots, day)
  claim every slot in slots { is_earliest(slot, slots, day) }
}

pub proof fn needs_are_sound(day: Day) {
  claim every job: Job {
    if day.need(job) is some(need) {
      (if need.work is :minutes(count) { count > 0 })
        and (if need.is_movable { need.rank.round == turns.diary })
        and (need.is_movable or need.barber is not none or need.rank.round == turns.walk_ins)
    }
  }
}

spec fn is_held_up(slot: Slot, slots: [Slot], day: Day) -> Bool {
  any other in slots {
    other.barber == slot.barber and other.end == slot.start and day.goes_before(other.job, slot.job)
  }
}

// Whoever was ready for a sooner start within hours follows straight on from someone with priority.
proof fn follows_straight_on(slot: Slot, sooner: Minute, slots: [Slot], day: Day) {
  require is_tidy(slots, day) and slots.has(slot) and is_earliest(slot, slots, day)
  require Int.min_value() <= sooner < slot.start
  require day.need(slot.job) is some(need)
    and need.ready <= sooner
    and start_for(need.work, slot.barber, day.team) != slot.start
  claim is_held_up(slot, slots, day)

  start = slot.start - 1
  prove any other in slots {
    day.goes_before(other.job, slot.job)
      and not is_clear_of(other, slot.barber, start, start + slot.end - slot.start)
  }
}

// What's known when the customer who had `own` has left it for `gap`.
spec data Leaving { own: Slot, gap: Slot, before: [Slot], was: Day, after: [Slot], day: Day }

spec fn Leaving.is_fair(self) -> Bool {
  is_tidy(@before, @was)
    and is_tidy(@after, @day)
    and (every slot in @before { is_earliest(slot, @before, @was) })
    and (every slot in @after { is_earliest(slot, @after, @day) })
    and is_pinned(@before, @was)
    and is_pinned(@after, @day)
    and (every slot in @before {
      any other in @after { other.job == slot.job }
    })
    and (every slot in @after {
      any other in @before { other.job == slot.job }
    })
    and identical(@day.team, @was.team)
    and (every job: Job { job == @gap.job or @day.need(job) == @was.need(job) })
    and @before.has(@own)
    and @own.job == @gap.job
    and is_firm(@own.job, @was)
    and @own.barber != @gap.barber
    and @was.need(@own.job) is some(earlier)
    and earlier.rank.round == turns.diary
    and (is_held_up(@own, @before, @was) or not is_passed(@own, diary_of(@before, @was), @was))
    and @day.need(@gap.job) is some(need)
    and is_firm(@gap.job, @day)
    and need.barber == @gap.barber
    and need.ready <= @gap.start
    and may_start(need.work, @gap.barber, @gap.start, @day.team)
    and takes(@day.team, need, @gap.barber) == @gap.end - @gap.start
    and (every slot in @before {
      if is_firm(slot.job, @was) and slot.barber == @gap.barber {
        is_clear_of(slot, @gap.barber, @gap.start, @gap.end)
          and (slot.start >= @gap.start or @day.goes_before(slot.job, @gap.job))
      }
    })
    and not is_back_to_back_exception(@own, diary_of(@before, @was), @was)
}

// Whether the slot is the gap, or is as it was, or has moved up into the time that was left.
spec fn Leaving.leaves(self, slot: Slot) -> Bool {
  if slot.job == @gap.job { return slot.start <= @gap.start and @is_clear(slot) }
  any old_slot in @before {
    slot == old_slot
      or (slot.job == old_slot.job
        and slot.barber == old_slot.barber == @own.barber
        and slot.end - slot.start == old_slot.end - old_slot.start
        and max(@own.start, slot.start) < old_slot.start
        and (@own.start <= slot.start or not is_held_up(@own, @before, @was))
        and @was.goes_before(@own.job, slot.job))
  }
}

spec fn Leaving.is_clear(self, slot: Slot) -> Bool {
  slot.barber == @gap.barber and every other in @before {
    not is_firm(other.job, @was) or is_clear_of(other, slot.barber, slot.start, slot.end)
  }
}

spec fn Leaving.leaves_those_before(self, slot: Slot) -> Bool {
  every other in @after { not @day.goes_before(other.job, slot.job) or @leaves(other) }
}

// The gap is free, and all that could keep them from anything sooner still has priority.
proof fn mover_gets_gap(it: Leaving, slot: Slot) {
  require it.is_fair() and it.after.has(slot) and slot.job == it.gap.job
  require it.leaves_those_before(slot)
  claim it.leaves(slot)

  prove every other in it.after {
    if it.day.goes_before(other.job, slot.job) {
      is_clear_of(other, slot.barber, it.gap.start, it.gap.start + slot.end - slot.start)
    }
  }

  prove slot.start <= it.gap.start
}

// Nobody with priority has moved up into the slot that this job had.
proof fn old_slot_is_free(it: Leaving, old_slot: Slot, other: Slot) {
  require it.is_fair() and it.before.has(old_slot) and is_firm(old_slot.job, it.was)
  require old_slot.job != it.gap.job
  require it.after.has(other) and it.day.goes_before(other.job, old_slot.job) and it.leaves(other)
  claim is_clear_of(other, old_slot.barber, old_slot.start, old_slot.end)

  if other.job == it.gap.job { return }
  second = it.before.first_where(slot => slot.job == other.job) else return
  if second == other or second.barber != old_slot.barber or second.start < old_slot.start { return }
  diary = diary_of(it.before, it.was)
  prove it.was.goes_before(it.own.job, second.job) and it.was.goes_before(second.job, old_slot.job)
  prove diary.has(old_slot) and diary.has(second)
  if old_slot.start <= it.own.start {
    prove old_slot.end <= it.own.start and old_slot.start < it.own.start < second.start
    prove is_passed(it.own, diary, it.was)
    return
  }

  prove is_earliest(second, it.before, it.was) and is_earliest(other, it.after, it.day)
  follows_straight_on(second, other.start, it.before, it.was)
  first = it.before.first_where(slot => {
    slot.barber == second.barber
      and slot.end == second.start
      and it.was.goes_before(slot.job, second.job)
  }) else return

  prove it.was.goes_before(first.job, old_slot.job) and old_slot.start < first.start
  prove diary.has(old_slot) and diary.has(first) and diary.has(second)
  prove is_back_to_back_exception(it.own, diary, it.was)
}

// Only the time that was left is new, and it can't be reached from before what held up its owner.
proof fn moves_up_behind(it: Leaving, old_slot: Slot, slot: Slot) {
  require it.is_fair() and it.before.has(old_slot) and is_firm(old_slot.job, it.was)
  require it.after.has(slot) and slot.job == old_slot.job and slot.job != it.gap.job
  require slot.barber == old_slot.barber and slot.end - slot.start == old_slot.end - old_slot.start
  require slot.start < old_slot.start and it.leaves_those_before(slot)
  claim it.leaves(slot)

  prove is_earliest(old_slot, it.before, it.was) and is_earliest(slot, it.after, it.day)
  prove any other in it.before {
    it.was.goes_before(other.job, slot.job)
      and not is_clear_of(
        other,
        slot.barber,
        slot.start,
        slot.start + old_slot.end - old_slot.start,
      )
  }

  left = it.before.first_where(other => {
    it.was.goes_before(other.job, slot.job)
      and not is_clear_of(other, slot.barber, slot.start, slot.end)
  }) else return

  prove not it.after.has(left)
  prove left == it.own
    or (left.barber == it.own.barber
      and left.start > it.own.start
      and it.was.goes_before(it.own.job, left.job))
  prove it.was.goes_before(it.own.job, slot.job)
  prove it.own.start < old_slot.start
  ahead = it.before.first_where(other => {
    other.barber == it.own.barber
      and other.end == it.own.start
      and it.was.goes_before(other.job, it.own.job)
  }) else return

  prove it.day.goes_before(ahead.job, slot.job)
  prove slot.start >= it.own.start
}

proof fn stayer_is_no_later(it: Leaving, slot: Slot) {
  require it.is_fair() and it.after.has(slot) and slot.job != it.gap.job
  require is_firm(slot.job, it.day) and it.leaves_those_before(slot)
  claim it.leaves(slot)

  old_slot = it.before.first_where(other => other.job == slot.job) else return
  prove is_earliest(old_slot, it.before, it.was) and is_earliest(slot, it.after, it.day)
  prove every other in it.after {
    if it.day.goes_before(other.job, slot.job) {
      is_clear_of(other, slot.barber, old_slot.start, old_slot.start + slot.end - slot.start)
    }
  } by {
    old_slot_is_free(it, old_slot, other)
  }

  // Their old slot is still free, so they start no later.
  prove slot.start <= old_slot.start
  if slot.start < old_slot.start { moves_up_behind(it, old_slot, slot) }
}

proof fn leaves_up_to(it: Leaving, count: Int) {
  require it.is_fair() and 0 <= count <= it.after.size
  require every i, a in it.after {
    every j, b in it.after { it.day.goes_before(a.job, b.job) == (i < j) }
  }

  decreases count
  claim every slot in it.after[..count] { not is_firm(slot.job, it.day) or it.leaves(slot) }

  if count == 0 { return }
  leaves_up_to(it, count - 1)
  slot = it.after[count - 1]
  if not is_firm(slot.job, it.day) { return }
  if slot.job == it.gap.job { mover_gets_gap(it, slot) } else { stayer_is_no_later(it, slot) }
}

pub proof fn opening_delays_nobody(gap: Slot, before: [Slot], was: Day, after: [Slot], day: Day) {
  require is_forecast(before, was) and is_forecast(after, day)
  require is_pinned(before, was)
  require is_opening(gap, diary_of(before, was), was)
  require has_moved_to(gap, diary_of(before, was), was, day)
  claim is_pinned(after, day)
  claim delays_only_walk_ins(before, after, was)
  claim every job: Job { day.is_due(job) == was.is_due(job) }
  claim any slot in after { slot.job == gap.job and slot.start <= gap.start }

  forecast_is_tidy(before, was)
  forecast_is_tidy(after, day)
  own = before.first_where(slot => slot.job == gap.job) else return
  it = Leaving { own, gap, before, was, after, day }
  prove every slot in before { day.is_due(slot.job) }
  prove every slot in after { was.is_due(slot.job) }
  prove every slot in before {
    any other in after { other.job == slot.job }
  }

  prove every slot in after {
    any other in before { other.job == slot.job }
  }

  prove is_pinned(after, day)
  prove is_earliest(own, before, was) and improves_on(gap, own, was)
  if not is_for_hours(gap, own, was) { follows_straight_on(own, gap.start, before, was) }
  prove is_held_up(own, before, was) or not is_passed(own, diary_of(before, was), was)
  prove every slot in before {
    not is_firm(slot.job, was) or is_clear_of(slot, gap.barber, gap.start, gap.end)
  }

  prove own.barber != gap.barber
  prove every slot in before {
    if is_firm(slot.job, was) and slot.barber == gap.barber and slot.start < gap.start {
      diary_of(before, was).has(slot) and day.goes_before(slot.job, gap.job)
    }
  }

  prove it.is_fair()
  leaves_up_to(it, after.size)
}
