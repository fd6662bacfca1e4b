// One customer's card, and how long their place is held.
import json { Json }
import ./planner { Minute }
import ./team { Name, Team }

// An appointment is held for this many minutes after its time.
pub const appointment_grace = 10

// What a customer asks for. A `wanted` of none takes anyone, and a walk-in has no `appointment`.
pub data Order is Json {
  name: Name,
  service: Int,
  wanted: Int? = none,
  appointment: Minute? = none,
}

pub type Stage =
  | booked
  | waiting
  | stepped_out(back_by: Minute)
  | in_chair(barber: Int, since: Minute)
  | done(barber: Int, since: Minute, until: Minute)

pub Stage is Json

// `quoted` is the time at which a walk-in was told that they'd sit down. `penciled` is the barber
// whom an appointment that takes anyone is with. If it came to them behind something that's booked
// for later, `penciled_rank` is the rank that keeps it behind.
pub data Card {
  key id: Int,
  order: Order,
  stage: Stage,
  added: Minute,
  quoted: Minute? = none,
  penciled: Int? = none,
  penciled_rank: Minute? = none,
}

// Shops were saved with this name.
pub Card is Json { penciled_rank as "turn" }

// Whether they've yet to sit down.
pub fn Card.is_pending(self) -> Bool { @stage is :booked | :waiting | :stepped_out(_) }

// Whether they're in the shop ahead of their booked time.
pub fn Card.is_early(self, now: Minute) -> Bool {
  @stage is :waiting and @order.appointment is some(at) and at > now
}

// Whether it's an appointment to come that takes anyone, and so could be given another barber.
pub fn Card.is_movable(self) -> Bool {
  @is_pending() and @order.appointment is not none and @order.wanted is none
}

// The barber who's penciled in, for as long as they can serve this customer.
pub fn Card.penciled_with(self, team: Team) -> Int? {
  barber = try @penciled
  if @is_movable() and team.can_do(barber, @order.service) { barber } else { none }
}

// The barber whom they have to be planned with, or none if anyone will do.
pub fn Card.planned_with(self, team: Team) -> Int? {
  if @order.wanted is none { @penciled_with(team) } else { @order.wanted }
}

// Appointments and breaks are planned in order of their ranks, which are minutes. An appointment's
// is its booked time, unless it has been penciled in behind something later.
pub fn Card.diary_rank(self, team: Team) -> Minute? {
  at = try @order.appointment
  if @penciled_with(team) is none { at } else { max(at, @penciled_rank else at) }
}

// The barber whose chair they're in.
pub fn Card.chair(self) -> Int? {
  if @stage is :in_chair(barber, _) { barber } else { none }
}

// The latest of when it was added, and when they're booked for, are due back or sat down.
pub fn Card.latest_time(self) -> Minute {
  planned = max(@added, @order.appointment else @added)
  match @stage {
    :stepped_out(time) | :in_chair(_, time) | :done(_, time, _) => max(planned, time)
    :booked | :waiting => planned
  }
}

// The last minute for which the place of someone who isn't in the shop is held.
pub fn Card.held_until(self) -> Minute? {
  booked_until = @order.appointment.map(at => at + appointment_grace)
  match @stage {
    :booked => booked_until
    :stepped_out(back_by) => max(back_by, booked_until else back_by)
    else => none
  }
}

pub fn Card.has_lost_place(self, now: Minute) -> Bool {
  claim if @stage is :waiting { not result }
  claim if @stage is :stepped_out(back_by) and now <= back_by { not result }
  claim if @stage is :stepped_out(back_by) and @order.appointment is none {
    result == (now > back_by)
  }

  @held_until() is some(last) and now > last
}
