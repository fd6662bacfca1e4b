// Generated diaries in a shop with three chairs.
import random
import ./card { Order }
import ./diary_model { Turn, Turns }
import ./forecast { forecast }
import ./hours { ClockTime }
import ./intake { take_order }
import ./planner { Minute }
import ./shop { Shop }
import ./team { Barber, Service, Team }

// Each barber has a different pace for a haircut, and only two do trims.
pub fn three_chairs() -> Shop {
  var barbers: List<Barber> = [
    Barber { id: 1, name: "Al", offers: [1, 2] },
    Barber { id: 2, name: "Bo", offers: [1] },
    Barber { id: 3, name: "Cy", offers: [1, 2] },
  ]
  barbers[0].timings[1] = [30, 30]
  barbers[2].timings[1] = [20, 20]
  services: List<Service> = [
    Service { id: 1, name: "Haircut", minutes: 25 },
    Service { id: 2, name: "Trim", minutes: 10 },
  ]
  Shop(Team { barbers, services })
}

pub type Who = Int where 1 <= it <= 3
pub type What = Int where 1 <= it <= 2
pub type UpToNine = Int where 0 <= it <= 9

// `after` counts five minutes at a time, and `editing` is a position among the appointments.
pub data Ask { service: What, after: UpToNine, editing: UpToNine? }

pub type DiaryStep =
  | book(ask: Ask, wanted: Who)
  | book_anyone(ask: Ask)
  | plan_break(barber: Who, after: UpToNine)
  | seat_walk_in(barber: Who)
  | step_out(place: UpToNine, after: UpToNine)
  | cancel(place: UpToNine)
  | pass(minutes: UpToNine)

pub type Day = List<DiaryStep> where it.size <= 25

pub fn edited(shop: Shop, ask: Ask) -> Int? {
  shop.cards.filter(card => card.stage is :booked).get(try ask.editing)?.id
}

pub fn order_for(ask: Ask, wanted: Int?, now: Minute) -> Order {
  Order { name: "Pat", service: ask.service, wanted, appointment: now + ask.after * 5 }
}

fn take_step(edit shop: Shop, edit now: Minute, step: DiaryStep) {
  match step {
    :book(ask, wanted) => take_order(edit shop, edited(shop, ask), order_for(ask, wanted, now), now)
    :book_anyone(ask) => take_order(edit shop, edited(shop, ask), order_for(ask, none, now), now)
    :plan_break(barber, after) => shop.plan_break(barber, now + after * 5, 15, now)
    :seat_walk_in(barber) =>
      shop.seat(shop.add(Order { name: "Lee", service: 1 }, now), barber, now)
    :step_out(place, after) =>
      shop.step_out(shop.cards.get(place)?.id else return, now + after * 5, now)
    :cancel(place) => shop.remove(shop.cards.get(place)?.id else return)
    :pass(minutes) => now += minutes
  }
}

// Checks the shop after each step that it allows.
pub fn through_a_diary(steps: [DiaryStep], check: fn(Shop, Minute)) {
  var shop = three_chairs(), now = 0
  for step in steps {
    take_step(edit shop, edit now, step) catch _ { continue }
    check(shop, now)
  }
}

// The diary fills up, and then walk-ins and breaks are put in its way.
pub fn day_that_falls_behind(seed: Int) -> List<DiaryStep> {
  var rng = random.new(seed)
  (bookings, span) = (rng.between(2, 8), rng.between(2, 10))
  List.filled_by(bookings + rng.between(2, 8), i => {
    (barber, few) = (Who(rng.between(1, 3)), UpToNine(rng.below(span)))
    ask = Ask { service: What(rng.between(1, 2)), after: UpToNine(rng.below(span)), editing: none }
    booking: DiaryStep = if rng.chance(0.7) { :book_anyone(ask) } else { :book(ask, barber) }
    upsets: List<DiaryStep> = [
      :seat_walk_in(barber),
      :seat_walk_in(barber),
      :plan_break(barber, few),
      :step_out(few, ask.after),
      :cancel(few),
      :pass(few),
      booking,
    ]
    if i < bookings { booking } else { upsets[rng.below(upsets.size)] }
  })
}

// The same shop, in which some barbers have been given a start or a finish that's within the hour.
pub fn with_hours(shop: Shop, seed: Int, now: Minute) -> Shop {
  var rng = random.new(seed), after = copy shop
  for barber in shop.team.barbers {
    start = if rng.chance(0.25) { ClockTime.of(now + 5 * rng.below(6)) } else { none }
    finish = if rng.chance(0.6) { ClockTime.of(now + 5 * rng.below(18)) } else { none }
    after.set_own_hours(barber.id, start, finish, now) catch _ { continue }
  }

  after
}

// The real forecast, in the model's terms.
pub fn turns_in(shop: Shop, now: Minute) -> Turns {
  var turns = Turns()
  for slot in forecast(shop, now) {
    :cut(id) | :rest(id) = slot.job
    is_in_diary = shop.cards.any(
      it => it.id == id and it.is_pending() and it.order.appointment is not none
    ) or shop.breaks.any(it => it.id == id and not it.has_started)
    if is_in_diary { turns[id] = Turn { barber: slot.barber, start: slot.start } }
  }

  turns
}
