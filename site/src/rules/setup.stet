part of shop

// Changes to the barbers, the hours and the services, and clearing the board for a new day.
import unicode
import ./hours {
  ClockTime, Hours, OwnHours, Weekday, are_in_order, day_number, minutes_a_day, weekday,
}
import ./team { Barber, Name, Service }

// A new day keeps whatever is this recent, since the shop may still be open after midnight.
const recent_minutes = 6 * 60

fn is_same_name(a: Str, b: Str) -> Bool { unicode.name_key(a) == unicode.name_key(b) }

fn Shop.barber_position(self, id: Int) -> Size {
  @team.barbers.find_where(it => it.id == id) else fail Refusal.gone
}

// A new barber starts out offering every service.
pub fn Shop.add_barber(edit self, name: Name) {
  claim identical(@cards, old @cards)

  if @team.barbers.any(it => is_same_name(it.name, name)) { fail Refusal.name_taken }
  @team.barbers.push(Barber { id: @next_id, name, offers: @team.services.map(it => it.id) })
  @next_id += 1
}

pub fn Shop.rename_barber(edit self, id: Int, name: Name) {
  claim identical(@cards, old @cards)

  if @team.barbers.any(it => it.id != id and is_same_name(it.name, name)) {
    fail Refusal.name_taken
  }

  at = @barber_position(id)
  @team.barbers[at].name = name
}

// A barber who goes home takes their breaks with them. Their customers stay, and need a new barber.
pub fn Shop.set_in(edit self, id: Int, is_in: Bool) {
  claim identical(@cards, old @cards)

  at = @barber_position(id)
  if not is_in and @customer_of(id) is not none { fail Refusal.mid_cut }
  @team.barbers[at].is_in = is_in
  if not is_in { @breaks.retain(it => it.barber != id) }
}

pub fn Shop.set_offer(edit self, id: Int, service: Int, is_offered: Bool) {
  claim identical(@cards, old @cards)

  at = @barber_position(id)
  if is_offered {
    if not @team.barbers[at].offers.has(service) { @team.barbers[at].offers.push(service) }
  } else {
    if @customer_of(id)?.order.service == service { fail Refusal.mid_cut }
    @team.barbers[at].offers.retain(it => it != service)
  }
}

pub fn Shop.remove_barber(edit self, id: Int) {
  claim identical(@cards, old @cards)

  at = @barber_position(id)
  if @customer_of(id) is not none { fail Refusal.mid_cut }
  if @cards.any(card => card.is_pending() and card.order.wanted == id) { fail Refusal.in_use }
  _ = @team.barbers.remove(at)
  @breaks.retain(it => it.barber != id)
}

pub fn Shop.set_shop_hours(edit self, day: Weekday, start: ClockTime?, finish: ClockTime?) {
  claim identical(@cards, old @cards) and identical(@team.barbers, old @team.barbers)
  claim fails == (start is some(from) and finish is some(until) and until <= from)
  claim every other in 0..7 {
    hours = @team.week[other]
    if succeeds and other == day {
      (hours.start, hours.finish) == (start, finish)
    } else {
      hours == (old @team).week[other]
    }
  }

  if not are_in_order(start, finish) { fail Refusal.finish_too_soon }
  @team.week[day] = Hours { start, finish }
}

// A barber who's given just the shop's hours goes back to following them.
pub fn Shop.set_own_hours(edit self, id: Int, start: ClockTime?, finish: ClockTime?, now: Minute) {
  spec today = now.floor_div(24 * 60)
  claim identical(@cards, old @cards)
  claim succeeds
    == ((any barber in old @team.barbers { barber.id == id })
      and if start is some(from) and finish is some(until) { from < until })
  claim if succeeds {
    hours = @team.hours_set(id, today)
    (hours.start, hours.finish) == (start, finish)
  }

  // Nobody else's hours change, and on any other day theirs are the shop's.
  claim every barber: Int {
    every day: Int {
      if fails or barber != id {
        @team.hours_set(barber, day) == (old @team).hours_set(barber, day)
      } else {
        day == today or @team.hours_set(barber, day) == (old @team).week[day.floor_mod(7)]
      }
    }
  }

  at = @barber_position(id)
  if not are_in_order(start, finish) { fail Refusal.finish_too_soon }
  own = OwnHours { day: day_number(now), hours: Hours { start, finish } }
  @team.barbers[at].own_hours = if own.hours == @team.week[weekday(now)] { none } else { own }
}

// A new service starts out offered by every barber.
pub fn Shop.add_service(edit self, name: Name, minutes: Length) {
  claim identical(@cards, old @cards)

  if @team.services.any(it => is_same_name(it.name, name)) { fail Refusal.name_taken }
  id = @next_id
  @next_id += 1
  @team.services.push(Service { id, name, minutes })
  for edit barber in @team.barbers { barber.offers.push(id) }
}

pub fn Shop.amend_service(edit self, service: Service) {
  claim identical(@cards, old @cards)

  if @team.services.any(it => it.id != service.id and is_same_name(it.name, service.name)) {
    fail Refusal.name_taken
  }

  at = @team.services.find_where(it => it.id == service.id) else fail Refusal.gone
  @team.services[at] = service
}

pub fn Shop.remove_service(edit self, id: Int) {
  claim identical(@cards, old @cards)

  if @cards.any(card => card.order.service == id and card.stage is not :done(..)) {
    fail Refusal.in_use
  }

  @team.services.retain(it => it.id != id)
}

// What was there before midnight is left over, unless it's recent.
fn day_start(now: Minute) -> Minute {
  min(now - now.floor_mod(minutes_a_day), now - recent_minutes)
}

pub fn Shop.has_leftovers(self, now: Minute) -> Bool {
  @cards.any(card => card.latest_time() < day_start(now))
    or @breaks.any(it => not it.has_started and it.at < day_start(now))
}

// The barbers keep the pace that has been learned.
pub fn Shop.clear_leftovers(edit self, now: Minute) {
  claim identical(@team, old @team)

  // Whoever stays keeps their card and their order in the line.
  claim identical(@cards, (old @cards).filter(card => card.latest_time() >= day_start(now)))

  // Nobody is cleared whose place is being held.
  claim every card in old @cards {
    if card.held_until() is some(last) and now <= last { @cards.has(card) }
  }

  // Nor is anyone who was added, booked for, due back or seated today, or in the last six hours.
  claim every card in old @cards {
    if is_current(card.added, now)
        or (card.order.appointment is some(at) and is_current(at, now))
        or (card.stage is :stepped_out(time) | :in_chair(_, time) | :done(_, time, _)
          and is_current(time, now)) {
      @cards.has(card)
    }
  }

  claim not @has_leftovers(now)

  @cards.retain(card => card.latest_time() >= day_start(now))
  @breaks.retain(it => it.at >= day_start(now))
}

spec fn is_current(time: Minute, now: Minute) -> Bool {
  time.floor_div(24 * 60) >= now.floor_div(24 * 60) or now - time <= 6 * 60
}
