// Tries bookings on generated diaries, against a slow model of when one fits.
import json
import random
import ./card { Card, Order }
import ./chair { chair_of, minutes_left }
import ./diary_days {
  Ask, Day, UpToNine, What, day_that_falls_behind, edited, order_for, three_chairs, through_a_diary,
  turns_in, with_hours,
}
import ./diary_model { Fit, Turn, ways_to_fit }
import ./forecast { forecast, slot_of }
import ./intake { Trial, take_order, try_order }
import ./planner { Minute, Slot }
import ./seating { seat, start_break }
import ./shop { Shop }

data Entry { card: Card, slot: Slot }

// The appointments that have a time, apart from the one with this id.
fn diary(shop: Shop, now: Minute, except: Int? = none) -> List<Entry> {
  slots = forecast(shop, now)
  shop.cards
    .filter(card => card.is_pending() and card.order.appointment is not none and card.id != except)
    .filter_map(card => slot_of(slots, card.id).map(slot => Entry { card, slot }))
}

fn is_late(entry: Entry) -> Bool { entry.slot.start != entry.card.order.appointment }

fn fitting(shop: Shop, editing: Int?, order: Order, now: Minute) -> Trial? {
  trial = try_order(shop, editing, order, now) catch _ { return none }
  if trial.clash is none { trial } else { none }
}

// The model gives every appointment its barber by name, so that the forecast has nothing to choose.
fn fits_by_name(shop: Shop, editing: Int?, order: Order, plan: [Entry], now: Minute) -> Bool {
  var named = copy shop
  for it in plan {
    named.amend(it.card.id, Order { ..it.card.order, wanted: it.slot.barber }, now) catch _ {
      return false
    }
  }

  id = (editing else named.add(order, now)) catch _ { return false }
  named.amend(id, order, now) catch _ { return false }
  slots = forecast(named, now)
  slot_of(slots, id)?.start == order.appointment
    and plan.all(it => slot_of(slots, it.card.id) is some(slot) and slot.start <= it.slot.start)
}

// A card that changes to anyone starts out with the barber that it had asked for.
fn barbers_in_order(shop: Shop, editing: Int?) -> List<Int> {
  asked_for = shop.cards.first_where(card => card.id == editing)?.order.wanted
  [1, 2, 3].sorted_by(barber => barber != asked_for)
}

// The barber that a booking gets, and how many customers move for it, if one or none will do.
fn model(shop: Shop, editing: Int?, order: Order, now: Minute) -> (Int, Int)? {
  plan = diary(shop, now, except: editing)
  barbers = barbers_in_order(shop, editing).filter(it => order.wanted is none or order.wanted == it)
  for barber in barbers {
    if fits_by_name(shop, editing, Order { ..order, wanted: barber }, plan, now) {
      return (barber, 0)
    }
  }

  for barber in barbers {
    for place, entry in plan {
      if entry.card.order.wanted is not none { continue }
      for other in 1..=3 {
        var moved = copy plan
        moved[place].slot.barber = other
        if fits_by_name(shop, editing, Order { ..order, wanted: barber }, moved, now) {
          return (barber, 1)
        }
      }
    }
  }

  none
}

// The same, from the real rules.
fn answer(shop: Shop, editing: Int?, order: Order, now: Minute) -> (Int, Int)? {
  trial = try fitting(shop, editing, order, now)
  after = forecast(trial.shop, now)
  moves = diary(shop, now, except: editing)
    .count(it => slot_of(after, it.card.id)?.barber != it.slot.barber)
  if moves <= 1 { ((try trial.slot).barber, moves) } else { none }
}

const choices: List<Int?> = [none, 1, 2, 3]

test "a booking gets the first barber who'd do, and moves nobody without need" (
  steps: Day,
  ask: Ask,
) {
  through_a_diary(steps, (shop, now) => {
    editing = edited(shop, ask)

    // Someone who takes anyone and is late may move to an opening, which this model can't
    // say. The one in diary_model.tests can, and is tried below.
    if has_late_anyone(shop, now) { return }
    for wanted in choices {
      order = order_for(ask, wanted, now)
      if diary(shop, now).any(it => it.card.id == editing and books_nothing(it, order)) { continue }
      expect answer(shop, editing, order, now) == model(shop, editing, order, now)
    }
  })
}

fn has_late_anyone(shop: Shop, now: Minute) -> Bool {
  diary(shop, now).any(it => it.card.order.wanted is none and is_late(it))
}

fn cost(way: Fit, barbers: [Int]) -> (Int, Int) {
  (way.put_out, barbers.find(way.barber) else panic("there are three barbers"))
}

// Checks one order against the model that tries every move, whoever is late.
fn compare_with_every_move(shop: Shop, editing: Int?, order: Order, now: Minute) {
  if diary(shop, now).any(it => it.card.id == editing and books_nothing(it, order)) { return }
  trial = fitting(shop, editing, order, now)
  ways = ways_to_fit(shop, editing else trial?.id else 0, order, now)
  taken = trial.map(it => turns_in(it.shop, now))
  same = ways.first_where(way => way.turns == taken)
  expect taken is none or same is not none

  // A booking that needs two customers moved may be refused.
  barbers = barbers_in_order(shop, editing)
  if ways.filter(way => way.moved <= 1).map(way => cost(way, barbers)).min() is some(least) {
    expect same is some(way) and cost(way, barbers) <= least
  }
}

test "a booking fits just when some move makes room, even with customers running late" (
  steps: Day,
  ask: Ask,
) {
  through_a_diary(steps, (shop, now) => {
    for wanted in choices {
      compare_with_every_move(shop, edited(shop, ask), order_for(ask, wanted, now), now)
    }
  })
}

// The late haircut could start with Al as soon as the edit freed him, but would block it.
test "a customer who's late doesn't take the barber whom an edit needs" {
  var shop = three_chairs()
  shop.seat(shop.add(Order { name: "Lee", service: 1 }, 0), 2, 0)
  kim = take_order(edit shop, none, Order { name: "Kim", service: 1, wanted: 1, appointment: 0 }, 0)
  trim = take_order(edit shop, none, Order { name: "Sam", service: 2, appointment: 0 }, 0)
  late = take_order(edit shop, none, Order { name: "Pat", service: 1, appointment: 10 }, 0)
  expect turns_in(shop, 1)[late] == Turn { barber: 3, start: 11 }
  take_order(edit shop, kim, Order { name: "Kim", service: 1, wanted: 1, appointment: 11 }, 1)
  turns = turns_in(shop, 1)
  expect [trim, late, kim].map(id => (turns[id].barber, turns[id].start))
    == [(3, 1), (3, 11), (1, 11)]
}

// Returns false if nobody who takes anyone ends up late.
fn compare_every_booking(seed: Int) -> ignorable Bool {
  var last = three_chairs(), now = 0
  through_a_diary(day_that_falls_behind(seed), (shop, time) => { (last, now) = (shop, time) })
  if not has_late_anyone(last, now) { return false }
  for after in 0..=9 {
    for service in 1..=2 {
      for editing in [none, some(UpToNine(0)), 1, 2] {
        ask = Ask { service, after, editing }
        for wanted in choices {
          compare_with_every_move(last, edited(last, ask), order_for(ask, wanted, now), now)
        }
      }
    }
  }

  true
}

test "on a day that falls behind, every time is booked as the model would" (seed: u32) {
  set_time_limit(120s)
  compare_every_booking(seed)
}

// A long search found these days. On each, an edit leaves a slot that a late customer could use.
test "an edit is booked as the model would, when it frees a barber for someone who's late" {
  expect compare_every_booking(
    each(271, 1165, 2858, 6138, 6838, 7489, 524308, 2801173824, 2940981888)
  )
}

// On these days, a late customer who's sent to another barber would come back behind the edit.
test "a booking doesn't have to find a move that's there and back" {
  expect compare_every_booking(each(174, 701, 2901845539))
}

// A day that falls behind, and then gets hours and a line of walk-ins.
fn day_near_closing(seed: Int) -> (Shop, Minute) {
  var shop = three_chairs(), now = 0, rng = random.new(seed)
  through_a_diary(day_that_falls_behind(seed), (last, time) => { (shop, now) = (last, time) })
  for _ in 0..rng.below(4) {
    wanted = if rng.chance(0.5) { some(rng.between(1, 3)) } else { none }
    shop.add(Order { name: "Lee", service: 1, wanted }, now)
  }

  (with_hours(shop, seed, now), now)
}

fn compare_near_closing(seed: Int) {
  (shop, now) = day_near_closing(seed)
  for after in 0..=9 {
    for editing in [none, some(UpToNine(0))] {
      ask = Ask { service: What(1 + (seed + after) % 2), after, editing }
      id = edited(shop, ask)
      for wanted in choices {
        order = order_for(ask, wanted, now)

        // Hours don't stop a change to anyone, which late.tests tries.
        if shop.cards.any(it => it.id == id and order == Order { ..it.order, wanted: none }) {
          continue
        }

        compare_with_every_move(shop, id, order, now)
      }
    }
  }
}

test "near closing time, every time is booked as the model would, and keeps no barber later" (
  seed: u32,
) {
  set_time_limit(120s)
  compare_near_closing(seed)
}

// A long search found these days. On each, someone who's late could start sooner past a finish, or
// someone who's past one could get within hours.
test "a booking is made as the model would, when a move for it crosses a finish" {
  compare_near_closing(each(10, 897, 1182, 2267))
}

// Whether an edit changes nothing, or only lets someone who's late take anyone.
fn books_nothing(entry: Entry, order: Order) -> Bool {
  order == entry.card.order
    or (is_late(entry) and order == Order { ..entry.card.order, wanted: none })
}

test "if a barber fits, anyone fits, unless that's only a late booking left as it is" (
  steps: Day,
  ask: Ask,
) {
  through_a_diary(steps, (shop, now) => {
    editing = edited(shop, ask)
    if fitting(shop, editing, order_for(ask, none, now), now) is not none { return }
    for barber in 1..=3 {
      order = order_for(ask, barber, now)
      expect fitting(shop, editing, order, now) is none
        or diary(shop, now)
          .any(it => it.card.id == editing and it.card.order == order and is_late(it))
    }
  })
}

test "a booking makes no appointment later, and changes nobody's order" (steps: Day, ask: Ask) {
  through_a_diary(steps, (shop, now) => {
    editing = edited(shop, ask)
    for wanted in choices {
      trial = fitting(shop, editing, order_for(ask, wanted, now), now) else continue
      expect trial.shop.card(trial.id)?.order == order_for(ask, wanted, now)
      (before, after) =
        (diary(shop, now, except: trial.id), diary(trial.shop, now, except: trial.id))
      expect after.map(it => it.card.order) == before.map(it => it.card.order)
      for place, it in after {
        expect it.slot.start <= before[place].slot.start
        expect it.card.order.wanted is none or it.card.order.wanted == it.slot.barber
      }
    }
  })
}

// Everyone comes in time, each cut ends `early`, and the barbers do what the board says.
fn work_until(edit shop: Shop, from: Minute, end: Minute, early: Int) {
  for card in shop.cards.filter(it => it.is_pending() and not it.has_lost_place(from)) {
    shop.wait(card.id, from)
  }

  for now in from..=end {
    for card in copy shop.cards {
      if minutes_left(shop, card, now) is some(left) and left <= early { shop.finish(card.id, now) }
    }

    for barber in 1..=3 {
      match chair_of(shop, barber, forecast(shop, now), now) {
        :ready_for(card) => seat(edit shop, card.id, barber, now)
        :break_due(id) => start_break(edit shop, id, now)
        else => {}
      }
    }
  }
}

test "after a booking and a reload, everyone sits down as promised while no barber is behind" (
  steps: Day,
  ask: Ask,
  early: UpToNine,
) {
  through_a_diary(steps, (shop, now) => {
    trial = fitting(shop, none, order_for(ask, none, now), now) else return
    promised = diary(trial.shop, now)
    has_run_over = shop.cards.any(card => minutes_left(shop, card, now) is some(left) and left < 0)
    if has_run_over or promised.any(is_late) { return }
    expect promised.last()?.slot == trial.slot
    var reloaded = json.decode<Shop>(json.encode(trial.shop)) catch _ { panic("it was just saved") }
    work_until(edit reloaded, now, now + 50, early) catch _ {
      panic("the board's moves are allowed")
    }

    for it in promised {
      expect reloaded.card(it.card.id)?.stage
          is some(:in_chair(barber, since) | :done(barber, since, _))
        and (barber, since) == (it.slot.barber, it.slot.start)
    }
  })
}
