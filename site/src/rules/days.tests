// Generated days in the small shop, for the tests of the rules and of the page.
import random
import ./card { Order }
import ./fixtures { small_shop }
import ./hours { ClockTime }
import ./intake { take_order }
import ./planner { Minute }
import ./shop { Shop }
import ./team { Name }

pub type Few = Int where 0 <= it <= 7
pub type Pair = Int where 1 <= it <= 2
pub type Minutes = Int where 1 <= it <= 40

// A step names a card or a break by its position, and a time by how far off it is.
pub type Step =
  | walk_in(service: Pair, wanted: Pair?)
  | book(service: Pair, wanted: Pair?, after: Minutes)
  | book_if_it_fits(service: Pair, wanted: Pair?, after: Minutes)
  | plan_break(barber: Pair, after: Few, minutes: Minutes)
  | start_break(place: Few)
  | step_out(place: Few, minutes: Minutes)
  | come_in(place: Few)
  | seat(place: Few, barber: Pair)
  | finish(place: Few)
  | pass(minutes: Few)
  | set_hours(barber: Pair, start: Few?, finish: Minutes?)

// For the tests that make a forecast for each card after each step.
pub type LongDay = List<Step> where it.size <= 150

fn time_in(minutes: Int?, now: Minute) -> ClockTime? { ClockTime.of(now + try minutes) }

fn take_step(edit shop: Shop, edit now: Minute, step: Step) {
  ids = shop.cards.map(card => card.id)
  name = Name.of("Pat {ids.size}") else panic("that's a short name")
  match step {
    :walk_in(service, wanted) => shop.add(Order { name, service, wanted }, now)
    :book(service, wanted, after) =>
      shop.add(Order { name, service, wanted, appointment: now + after }, now)
    :book_if_it_fits(service, wanted, after) =>
      take_order(edit shop, none, Order { name, service, wanted, appointment: now + after }, now)
    :plan_break(barber, after, minutes) => shop.plan_break(barber, now + after, minutes, now)
    :start_break(place) => shop.start_break(shop.breaks.get(place)?.id else return, now)
    :step_out(place, minutes) => shop.step_out(ids.get(place) else return, now + minutes, now)
    :come_in(place) => shop.wait(ids.get(place) else return, now)
    :seat(place, barber) => shop.seat(ids.get(place) else return, barber, now)
    :finish(place) => shop.finish(ids.get(place) else return, now)
    :pass(minutes) => now += minutes * 2
    :set_hours(barber, start, finish) => {
      (from, until) =
        (time_in(start.map(it => it * 5), now), time_in(finish.map(it => it * 3), now))
      shop.set_own_hours(barber, from, until, now)
    }
  }
}

// Takes the steps that the shop allows, and checks it after each.
pub fn through_a_day(steps: [Step], check: fn(Shop, Minute)) {
  var shop = small_shop(), now = 0
  for step in steps {
    take_step(edit shop, edit now, step) catch _ { continue }
    check(shop, now)
  }
}

// For a page test, which is too slow for hundreds of days. It ends with a rush, so there's a line.
pub fn busy_day(seed: Int) -> List<Step> {
  var rng = random.new(seed)
  List.filled_by(24, i => {
    (service, barber) = (Pair(rng.between(1, 2)), Pair(rng.between(1, 2)))
    (few, minutes) = (Few(rng.below(4)), Minutes(rng.between(1, 40)))
    wanted = if rng.chance(0.7) { some(barber) } else { none }
    steps: List<Step> = [
      :walk_in(1, wanted),
      :walk_in(service, wanted),
      :book(service, wanted, minutes),
      :book_if_it_fits(service, wanted, minutes),
      :plan_break(barber, few, minutes),
      :start_break(0),
      :step_out(few, minutes),
      :come_in(few),
      :seat(few, barber),
      :finish(few),
      :pass(few),
    ]
    steps[if i < 18 { rng.below(steps.size) } else { 0 }]
  })
}
