// What a forecast has to be while nobody leaves the barber who's penciled in, written from
// README.md's rules and not from the code that makes one. Just one list of slots meets it.
// openings.stet says who does leave. None of this file runs.
import ./card { Card }
import ./planner { Job, Minute, Slot, is_clear_of }
import ./shop { Break, Shop }
import ./team { Team }

pub spec data Day { cards: [Card], breaks: [Break], team: Team, now: Minute }

pub spec fn day_of(shop: Shop, now: Minute) -> Day {
  Day { cards: shop.cards, breaks: shop.breaks, team: shop.team, now }
}

pub const cuts_under_way = 0
pub const breaks_under_way = 1
pub const diary = 2
pub const walk_ins = 3

// A job's priority. `at` is its time in the diary, and `place` is its position in the shop's list.
pub spec data Rank { round: Int, at: Int, is_break: Bool, place: Int }

pub spec fn outranks(a: Rank, b: Rank) -> Bool {
  if a.round != b.round { return a.round < b.round }
  if a.at != b.at { return a.at < b.at }
  if a.is_break != b.is_break { return b.is_break }
  a.place < b.place
}

// A cut that has yet to start minds the hours of the day that `now` is in, and nothing else does.
pub spec type Work = service(id: Int, now: Minute) | minutes(count: Int)

// What a job needs. A `barber` of none means anyone, and an appointment that takes anyone
// `is_movable` from the one who's penciled in. A break that's under way `was_at` its time in the
// diary, and so was an appointment that's in the chair, unless it sat down early.
pub spec data Need {
  rank: Rank,
  ready: Int,
  work: Work,
  barber: Int?,
  is_movable: Bool = false,
  was_at: Int? = none,
}

// Returns none for a job that isn't on the board, is over, or has lost its place.
pub spec fn Day.need(self, job: Job) -> Need? {
  opaque

  match job {
    :cut(id) => {
      place = try @cards.find_where(card => card.id == id)
      need_of_card(@cards[place], place, @team, @now)
    }
    :rest(id) => {
      place = try @breaks.find_where(rest => rest.id == id)
      need_of_break(@breaks[place], place, @now)
    }
  }
}

// The barber who's penciled in for an appointment that takes anyone, if they can still serve it.
spec fn pencil_of(card: Card, team: Team) -> Int? {
  barber = try card.penciled
  takes_anyone = card.order.appointment is not none and card.order.wanted is none
  if takes_anyone and team.can_do(barber, card.order.service) { barber } else { none }
}

spec fn time_in_diary(card: Card, booked: Int, team: Team) -> Int {
  if pencil_of(card, team) is not none and card.penciled_rank is some(rank) {
    max(booked, rank)
  } else {
    booked
  }
}

pub spec fn need_of_card(card: Card, place: Int, team: Team, now: Minute) -> Need? {
  if card.stage is :in_chair(barber, since) {
    left = since + (try team.pace_of(barber, card.order.service)) - now
    return Need {
      rank: Rank { round: cuts_under_way, at: 0, is_break: false, place },
      ready: now,
      work: :minutes(if left > 0 { left } else { 3 }),
      barber,
      was_at: if card.order.appointment is some(booked) and booked <= since {
        some(time_in_diary(card, booked, team))
      } else {
        none
      },
    }
  }

  if not has_place(card, now) { return none }
  here = if card.stage is :stepped_out(back_by) { max(now, back_by) } else { now }
  Need {
    rank: match card.order.appointment {
      some(booked) => Rank {
        round: diary,
        at: time_in_diary(card, booked, team),
        is_break: false,
        place,
      }
      none => Rank { round: walk_ins, at: 0, is_break: false, place }
    },
    ready: max(here, card.order.appointment else now),
    work: :service(card.order.service, now),
    barber: if pencil_of(card, team) is none { card.order.wanted } else { card.penciled },
    is_movable: card.order.appointment is not none and card.order.wanted is none,
  }
}

// A place is held until the agreed return time, and an appointment for ten minutes.
pub spec fn has_place(card: Card, now: Minute) -> Bool {
  match card.stage {
    :waiting => true
    :booked => if card.order.appointment is some(at) { now <= at + 10 }
    :stepped_out(back_by) =>
      now <= back_by or (card.order.appointment is some(at) and now <= at + 10)
    else => false
  }
}

pub spec fn need_of_break(rest: Break, place: Int, now: Minute) -> Need? {
  if not rest.has_started {
    return Need {
      rank: Rank { round: diary, at: rest.at, is_break: true, place },
      ready: max(now, rest.at),
      work: :minutes(rest.minutes),
      barber: rest.barber,
    }
  }

  if now >= rest.at + rest.minutes { return none }
  Need {
    rank: Rank { round: breaks_under_way, at: 0, is_break: true, place },
    ready: now,
    work: :minutes(rest.at + rest.minutes - now),
    barber: rest.barber,
    was_at: rest.was_due,
  }
}

// How long this barber would take over a job, if they could do it.
pub spec fn takes(team: Team, need: Need, barber: Int) -> Int? {
  if need.barber is some(wanted) and wanted != barber { return none }
  match need.work {
    :service(id, _) => team.pace_of(barber, id)
    :minutes(count) => count
  }
}

pub spec fn start_for(work: Work, barber: Int, team: Team) -> Int? {
  if work is :service(_, now) { team.start_of(barber, now) } else { none }
}

pub spec fn finish_for(work: Work, barber: Int, team: Team) -> Int? {
  if work is :service(_, now) { team.finish_of(barber, now) } else { none }
}

// Whether the barber's hours let this work start then.
pub spec fn may_start(work: Work, barber: Int, start: Int, team: Team) -> Bool {
  start >= (start_for(work, barber, team) else start)
}

// How far past the barber's finish this work would run, if it ended then.
pub spec fn overtime(work: Work, barber: Int, end: Int, team: Team) -> Int {
  max(0, end - (finish_for(work, barber, team) else end))
}

pub spec fn is_free(taken: [Slot], barber: Int, start: Int, end: Int) -> Bool {
  every slot in taken { is_clear_of(slot, barber, start, end) }
}

// The barber who's listed first wins a tie.
pub spec fn wins_tie(team: Team, a: Int, b: Int) -> Bool {
  a == b or team.listed_at(a) < team.listed_at(b)
}

// Whether the slot is the gap that `taken` has left for this job that runs least past its barber's
// finish, and the earliest of those.
pub spec fn is_turn(slot: Slot, need: Need, team: Team, taken: [Slot]) -> Bool {
  least = overtime(need.work, slot.barber, slot.end, team)
  takes(team, need, slot.barber) == slot.end - slot.start
    and slot.start >= need.ready
    and may_start(need.work, slot.barber, slot.start, team)
    and is_free(taken, slot.barber, slot.start, slot.end)
    and every barber: Int {
      every start: Int {
        if takes(team, need, barber) is some(minutes)
            and start >= need.ready
            and may_start(need.work, barber, start, team)
            and is_free(taken, barber, start, start + minutes) {
          past = overtime(need.work, barber, start + minutes, team)
          past > least
            or (past == least
              and (start > slot.start
                or (start == slot.start and wins_tie(team, slot.barber, barber))))
        }
      }
    }
}

// Whether `taken` has left a gap for this job that's within some barber's hours.
pub spec fn has_time_for(need: Need, team: Team, taken: [Slot]) -> Bool {
  any barber: Int {
    any start: Int {
      takes(team, need, barber) is some(minutes)
        and start >= need.ready
        and may_start(need.work, barber, start, team)
        and is_free(taken, barber, start, start + minutes)
        and overtime(need.work, barber, start + minutes, team) == 0
    }
  }
}

pub spec fn Day.goes_before(self, a: Job, b: Job) -> Bool {
  @need(a) is some(first) and @need(b) is some(second) and outranks(first.rank, second.rank)
}

// Whether the job has a place, and a barber who could do it.
pub spec fn Day.is_due(self, job: Job) -> Bool {
  @need(job) is some(need) and any barber: Int { takes(@team, need, barber) is not none }
}

// Every job that's due has a slot. They're in order of priority, and each is the best gap that
// those before it have left.
pub spec fn is_forecast(slots: [Slot], day: Day) -> Bool {
  (every job: Job {
    if day.is_due(job) {
      any slot in slots { slot.job == job }
    }
  })
    and (every later in 0..slots.size {
      every earlier in 0..later { day.goes_before(slots[earlier].job, slots[later].job) }
    })
    and every at, slot in slots {
      day.need(slot.job) is some(need) and is_turn(slot, need, day.team, slots[..at])
    }
}
