// Which barbers a change keeps later, which means that their last cut ends further past their
// finish than before.
import ./planner { Minute, Slot }
import ./team { Team }

// The last cut of each barber who's kept later. The teams differ if the change is to their hours.
pub fn kept_later(was: Team, before: [Slot], team: Team, after: [Slot], now: Minute) -> List<Slot> {
  claim are_kept_later(result, was, before, team, after, now)
  claim if identical(was, team) {
    result.is_empty() == keeps_nobody_later(team, before, after, now)
  }

  team.barbers.filter_map(barber => {
    last = try last_cut(after, barber.id)
    earlier = last_cut(before, barber.id).map(slot => was.overtime(slot, now)) else 0
    if team.overtime(last, now) > earlier { last } else { none }
  })
}

fn last_cut(slots: [Slot], barber: Int) -> Slot? {
  claim if result is some(last) {
    last.barber == barber and is_last_cut(last, slots)
  } else {
    every slot in slots { not is_cut_with(slot, barber) }
  }

  slots.filter(slot => slot.barber == barber and slot.job is :cut(_)).max_by(slot => slot.end)
}

spec fn is_cut_with(slot: Slot, barber: Int) -> Bool {
  slot.job is :cut(_) and slot.barber == barber
}

spec fn is_last_cut(last: Slot, slots: [Slot]) -> Bool {
  slots.has(last)
    and last.job is :cut(_)
    and every slot in slots { not is_cut_with(slot, last.barber) or slot.end <= last.end }
}

// Whether this cut ends past its barber's finish, and further than any of theirs did before.
spec fn ends_later(cut: Slot, was: Team, before: [Slot], team: Team, now: Minute) -> Bool {
  team.finish_of(cut.barber, now) is some(finish) and cut.end > finish and every slot in before {
    if is_cut_with(slot, cut.barber) and was.finish_of(cut.barber, now) is some(old_finish) {
      slot.end - old_finish < cut.end - finish
    }
  }
}

// Whether just the barbers who are kept later are named, each by their last cut.
pub spec fn are_kept_later(
  named: [Slot],
  was: Team,
  before: [Slot],
  team: Team,
  after: [Slot],
  now: Minute,
) -> Bool {
  (every last in named {
    is_last_cut(last, after)
      and ends_later(last, was, before, team, now)
      and any barber in team.barbers { barber.id == last.barber }
  })
    and every barber in team.barbers {
      every cut in after {
        if is_cut_with(cut, barber.id) and ends_later(cut, was, before, team, now) {
          any last in named { last.barber == barber.id }
        }
      }
    }
}

pub spec fn is_within_hours(slot: Slot, team: Team, now: Minute) -> Bool {
  slot.start >= (team.start_of(slot.barber, now) else slot.start)
    and slot.end <= (team.finish_of(slot.barber, now) else slot.end)
}

// Whether each barber who has a cut that ends past their finish had one before that ended as late.
pub spec fn keeps_nobody_later(team: Team, before: [Slot], after: [Slot], now: Minute) -> Bool {
  every barber in team.barbers {
    every cut in after {
      if is_cut_with(cut, barber.id) and cut.end > (team.finish_of(barber.id, now) else cut.end) {
        any slot in before { is_cut_with(slot, barber.id) and slot.end >= cut.end }
      }
    }
  }
}
