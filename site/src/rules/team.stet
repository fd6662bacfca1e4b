// The barbers, their hours, the services that they offer, and the pace that's been learned for
// each.
import json { Json }
import ./hours { Hours, OwnHours, Workday, day_number, weekday }
import ./planner { Choice, Minute, Slot }

part proofs/pace

// A barber's pace follows this many of their latest cuts of each service.
pub const timings_kept = 6

pub type Name = Text where 1 <= it.size <= 120
pub type Length = Int where 1 <= it <= 240, "Enter from 1 to 240 minutes."

// `minutes` is the time on the menu, which stands until a barber has been timed.
pub data Service is Json { key id: Int, name: Name, minutes: Length }

// `timings` has the latest times for each service's id, oldest first.
pub data Barber is Json {
  key id: Int,
  name: Name,
  offers: List<Int>,
  is_in: Bool = true,
  timings: Map<Int, List<Length>> = Map(),
  own_hours: OwnHours? = none,
}

// `week` has the shop's hours for each Weekday.
pub data Team is Json {
  barbers: List<Barber> = [],
  services: List<Service> = [],
  week: [Hours; 7] = [Hours {}; 7],
}

pub fn Barber.can_do(self, service: Int) -> Bool { @is_in and @offers.has(service) }

pub fn Barber.times_for(self, service: Int) -> List<Length> { @timings.get(service) else [] }

// The median of the menu's time and the barber's own, so that one odd cut can't skew every quote.
pub fn Barber.pace(self, service: Service) -> Length {
  claim if @times_for(service.id).is_empty() { result == service.minutes }
  claim result == @usual_minutes(service)
  claim is_median(result, @times_for(service.id) + [service.minutes])

  // Most of the times would have to be too short, or too long, for the pace to be.
  spec known = @times_for(service.id) + [service.minutes]
  claim 2 * known.count(it => it <= result) >= known.size
  claim 2 * known.count(it => it >= result) >= known.size

  var times = @times_for(service.id)
  times.push(service.minutes)
  times.sort()
  middle = (times[(times.size - 1) / 2] + times[times.size / 2] + 1) / 2
  proof middle_of_sorted(times, middle)
  middle
}

// The pace, for other specs to use.
pub spec fn Barber.usual_minutes(self, service: Service) -> Int {
  opaque

  claim result > 0

  known = (@timings.get(service.id) else []) + [service.minutes]

  // No real list is this long, but a proof's list could be.
  if known.size > Size.max_items() { return service.minutes }
  times = known.sorted()
  (times[(times.size - 1) / 2] + times[times.size / 2] + 1) / 2
}

// The middle time, or halfway between the middle two, rounded up.
spec fn is_median(minutes: Int, times: [Length]) -> Bool {
  any low in times {
    any high in times {
      has_rank(low, (times.size - 1) / 2, times)
        and has_rank(high, times.size / 2, times)
        and minutes == (low + high).ceil_div(2)
    }
  }
}

// Whether this time would be at the index `rank`, if they were put in order.
spec fn has_rank(time: Int, rank: Int, times: [Length]) -> Bool {
  times.count(it => it < time) <= rank < times.count(it => it <= time)
}

// A time that's far from both the barber's pace and the menu's time is most likely a card that was
// moved by mistake or forgotten in the chair. It teaches nothing. The menu counts because the pace
// may be what's wrong.
pub fn Barber.learn(edit self, service: Service, took: Int) {
  claim has_learned(old self, self, service, took)

  // No earlier times can stop the barber from learning a cut that's near the menu's time.
  claim if took <= 240 and service.minutes <= 2 * took and took <= 2 * service.minutes {
    @times_for(service.id).last() == took
  }

  minutes = Length.of(took) else return
  if is_far(minutes, @pace(service)) and is_far(minutes, service.minutes) { return }
  edit times = @timings.get_or_insert(service.id, [])
  times.push(minutes)
  if times.size > timings_kept { _ = times.remove(0) }
}

fn is_far(minutes: Length, usual: Length) -> Bool { minutes * 3 < usual or minutes > usual * 3 }

// Whether a believable time has joined the barber's last six for that service, and nothing else
// has changed.
pub spec fn has_learned(before: Barber, after: Barber, service: Service, took: Int) -> Bool {
  pace = before.pace(service)
  is_near_pace = pace <= took * 3 and took <= pace * 3
  is_near_menu = service.minutes <= took * 3 and took <= service.minutes * 3
  if not (1 <= took <= 240 and (is_near_pace or is_near_menu)) { return identical(after, before) }

  earlier = before.times_for(service.id)
  identical(after, Barber { ..before, timings: after.timings })
    and after.times_for(service.id) == earlier[if earlier.size < 6 { 0 } else { 1 }..] + [took]
    and every other: Int {
      other == service.id or after.times_for(other) == before.times_for(other)
    }
}

pub fn Team.barber(self, id: Int) -> read Barber? { @barbers.first_where(it => it.id == id) }

pub fn Team.service(self, id: Int) -> read Service? { @services.first_where(it => it.id == id) }

// Whether this barber is in today, and offers this service.
pub fn Team.can_do(self, barber: Int, service: Int) -> Bool {
  claim result == any it in @barbers { it.id == barber and it.is_in and it.offers.has(service) }

  @barbers.any(it => it.id == barber and it.can_do(service))
}

// A barber's hours today, which are the shop's unless they have their own.
pub fn Team.hours_of(self, barber: Int, now: Minute) -> Hours {
  if @barber(barber)?.own_hours is some(own) and own.day == day_number(now) { return own.hours }
  @week[weekday(now)]
}

pub fn Team.workday(self, barber: Int, now: Minute) -> Workday {
  claim result.start == @start_of(barber, now) and result.finish == @finish_of(barber, now)

  @hours_of(barber, now).on_day_of(now)
}

// A barber's start and finish today, for other specs to use.
pub spec fn Team.start_of(self, barber: Int, now: Minute) -> Int? {
  opaque

  now.floor_div(1440) * 1440 + try @hours_set(barber, now.floor_div(1440)).start
}

pub spec fn Team.finish_of(self, barber: Int, now: Minute) -> Int? {
  opaque

  now.floor_div(1440) * 1440 + try @hours_set(barber, now.floor_div(1440)).finish
}

pub spec fn Team.hours_set(self, barber: Int, day: Int) -> Hours {
  if @barbers.first_where(it => it.id == barber) is some(found)
      and found.own_hours is some(own)
      and own.day == day {
    own.hours
  } else {
    @week[day.floor_mod(7)]
  }
}

// How far past its barber's finish a cut runs.
pub fn Team.overtime(self, slot: Slot, now: Minute) -> Int {
  claim result == max(0, slot.end - (@finish_of(slot.barber, now) else slot.end))

  @workday(slot.barber, now).overtime(slot.end)
}

pub spec fn Team.has_distinct_ids(self) -> Bool {
  every i, a in @barbers {
    every j, b in @barbers { i == j or a.id != b.id }
  }
}

// Returns none unless the barber is in and offers the service.
pub spec fn Team.pace_of(self, barber: Int, service: Int) -> Int? {
  opaque

  claim if result is some(minutes) { minutes > 0 }

  found = try @barbers.first_where(it => it.id == barber)
  if not found.is_in or not found.offers.has(service) { return none }
  found.usual_minutes(try @services.first_where(it => it.id == service))
}

pub spec fn Team.can_serve(self, service: Int, wanted: Int?) -> Bool {
  any barber: Int {
    (wanted is none or wanted == barber) and @pace_of(barber, service) is not none
  }
}

pub spec fn Team.listed_at(self, barber: Int) -> Int {
  opaque

  @barbers.find_where(it => it.id == barber) else -1
}

// Whether these are just the barbers who could do it, each at their own pace, in the team's order.
pub spec fn Team.lists_choices(self, choices: [Choice], service: Int, wanted: Int?) -> Bool {
  (every choice in choices { @pace_of(choice.barber, service) == choice.minutes })
    and (every barber: Int {
      if @pace_of(barber, service) is not none and (wanted is none or wanted == barber) {
        any choice in choices { choice.barber == barber }
      }
    })
    and every later in 0..choices.size {
      every earlier in 0..later {
        @listed_at(choices[earlier].barber) < @listed_at(choices[later].barber)
      }
    }
}

// The barbers who could serve a customer, each at their own pace. A `wanted` of none means anyone.
pub fn Team.choices(self, service_id: Int, wanted: Int?) -> List<Choice> {
  claim every choice in result { @can_do(choice.barber, service_id) }
  claim every choice in result { wanted is none or wanted == choice.barber }
  claim every choice in result {
    @service(service_id) is some(service) and any barber in @barbers {
      barber.id == choice.barber and choice.minutes == barber.pace(service)
    }
  }

  claim if @has_distinct_ids() { result.is_empty() != @can_serve(service_id, wanted) }
  claim if @has_distinct_ids() { @lists_choices(result, service_id, wanted) }
  claim every barber in @barbers {
    if barber.is_in and barber.offers.has(service_id) and (wanted is none or wanted == barber.id) {
      @service(service_id) is none or any choice in result { choice.barber == barber.id }
    }
  }

  service = @service(service_id) else return []
  able =
    @barbers.filter(barber => barber.can_do(service_id) and (wanted is none or wanted == barber.id))
  proof if @has_distinct_ids() {
    prove every at, barber in @barbers { @listed_at(barber.id) == at }
    prove every later in 0..able.size {
      every earlier in 0..later { @listed_at(able[earlier].id) < @listed_at(able[later].id) }
    }
  }

  able.map(barber => Choice { barber: barber.id, minutes: barber.pace(service) })
}
