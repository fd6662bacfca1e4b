// When a barber starts and finishes. Either may be none, which means no limit.
import json { Json }
import ./planner { Minute }

pub const minutes_a_day = 24 * 60

// Minutes since midnight.
pub type ClockTime = Int where 0 <= it < minutes_a_day

// Hours as they're set, for whichever day.
pub data Hours is Json { start: ClockTime? = none, finish: ClockTime? = none }
  where are_in_order(start, finish)

pub fn are_in_order(start: ClockTime?, finish: ClockTime?) -> Bool {
  if start is some(from) and finish is some(until) { from < until } else { true }
}

// Hours for just the one day, which is counted as in `day_number`.
pub data OwnHours is Json { day: Int, hours: Hours }

// The clock's days are numbered from its first, and so are the days of its week. Only the page
// knows their names, since the sample's clock starts on another day than the real one.
pub type Weekday = Int where 0 <= it < 7

pub fn day_number(now: Minute) -> Int { now.floor_div(minutes_a_day) }

pub fn weekday(now: Minute) -> Weekday { day_number(now).floor_mod(7) }

// A barber's hours on one day, on the shop's wall clock.
pub data Workday { start: Minute? = none, finish: Minute? = none }

pub fn Hours.on_day_of(self, now: Minute) -> Workday {
  midnight = now - now.floor_mod(minutes_a_day)
  Workday { start: @start.map(it => midnight + it), finish: @finish.map(it => midnight + it) }
}

// How far past the finish a cut that ends then would run, which is 0 if it's within hours.
pub fn Workday.overtime(self, end: Minute) -> Int {
  if @finish is some(finish) and end > finish { end - finish } else { 0 }
}
