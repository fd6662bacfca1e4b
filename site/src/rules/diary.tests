// Tries bookings on generated diaries, against a slow model of when one fits.
import json
import ./card { Card, Order }
import ./chair { chair_of, minutes_left }
import ./forecast { forecast, slot_of }
import ./intake { Trial, take_order, try_order }
import ./planner { Minute, Slot }
import ./shop { Shop }
import ./team { Barber, Service, Team }

// Each barber has a different pace for a haircut, and only two do trims.
fn three_chairs() -> Shop {
  var barbers: List<Barber> = [
    Barber { id: 1, name: "Al", offers: [1, 2] },
    Barber { id: 2, name: "Bo", offers: [1] },
    Barber { id: 3, name: "Cy", offers: [1, 2] },
  ]
  barbers[0].timings[1] = [30, 30]
  barbers[2].timings[1] = [20, 20]
  services: List<Service> = [
    Service { id: 1, name: "Haircut", minutes: 25 },
    Service { id: 2, name: "Trim", minutes: 10 },
  ]
  Shop(Team { barbers, services })
}

type Who = Int where 1 <= it <= 3
type What = Int where 1 <= it <= 2
type Few = Int where 0 <= it <= 9

// `after` counts five minutes at a time, and `editing` is a position among the appointments.
data Ask { service: What, after: Few, editing: Few? }

type Step =
  | book(ask: Ask, wanted: Who)
  | book_anyone(ask: Ask)
  | plan_break(barber: Who, after: Few)
  | seat_walk_in(barber: Who)
  | step_out(place: Few, after: Few)
  | cancel(place: Few)
  | pass(minutes: Few)

type Day = List<Step> where it.size <= 25

fn edited(shop: Shop, ask: Ask) -> Int? {
  shop.cards.filter(card => card.stage is :booked).get(try ask.editing)?.id
}

fn order_for(ask: Ask, wanted: Int?, now: Minute) -> Order {
  Order { name: "Pat", service: ask.service, wanted, appointment: now + ask.after * 5 }
}

fn take_step(edit shop: Shop, edit now: Minute, step: Step) {
  match step {
    :book(ask, wanted) => take_order(edit shop, edited(shop, ask), order_for(ask, wanted, now), now)
    :book_anyone(ask) => take_order(edit shop, edited(shop, ask), order_for(ask, none, now), now)
    :plan_break(barber, after) => shop.plan_break(barber, now + after * 5, 15, now)
    :seat_walk_in(barber) =>
      shop.seat(shop.add(Order { name: "Lee", service: 1 }, now), barber, now)
    :step_out(place, after) =>
      shop.step_out(shop.cards.get(place)?.id else return, now + after * 5, now)
    :cancel(place) => shop.remove(shop.cards.get(place)?.id else return)
    :pass(minutes) => now += minutes
  }
}

// Checks the shop after each step that it allows.
fn through_a_day(steps: [Step], check: fn(Shop, Minute)) {
  var shop = three_chairs(), now = 0
  for step in steps {
    take_step(edit shop, edit now, step) catch _ { continue }
    check(shop, now)
  }
}

data Entry { card: Card, slot: Slot }

// The appointments that have a time, apart from the one with this id.
fn diary(shop: Shop, now: Minute, except: Int? = none) -> List<Entry> {
  slots = forecast(shop, now)
  shop.cards
    .filter(card => card.is_pending() and card.order.appointment is not none and card.id != except)
    .filter_map(card => slot_of(slots, card.id).map(slot => Entry { card, slot }))
}

fn is_late(entry: Entry) -> Bool { entry.slot.start != entry.card.order.appointment }

fn fitting(shop: Shop, editing: Int?, order: Order, now: Minute) -> Trial? {
  trial = try_order(shop, editing, order, now) catch _ { return none }
  if trial.clash is none { trial } else { none }
}

// The model gives every appointment its barber by name, so that the forecast has nothing to choose.
fn fits_by_name(shop: Shop, editing: Int?, order: Order, plan: [Entry], now: Minute) -> Bool {
  var named = copy shop
  for it in plan {
    named.amend(it.card.id, Order { ..it.card.order, wanted: it.slot.barber }, now) catch _ {
      return false
    }
  }

  id = (editing else named.add(order, now)) catch _ { return false }
  named.amend(id, order, now) catch _ { return false }
  slots = forecast(named, now)
  slot_of(slots, id)?.start == order.appointment
    and plan.all(it => slot_of(slots, it.card.id) is some(slot) and slot.start <= it.slot.start)
}

// The barber that a booking gets, and how many customers move for it, if one or none will do.
fn model(shop: Shop, editing: Int?, order: Order, now: Minute) -> (Int, Int)? {
  plan = diary(shop, now, except: editing)
  barbers = [1, 2, 3].filter(it => order.wanted is none or order.wanted == it)
  for barber in barbers {
    if fits_by_name(shop, editing, Order { ..order, wanted: barber }, plan, now) {
      return (barber, 0)
    }
  }

  for barber in barbers {
    for place, entry in plan {
      if entry.card.order.wanted is not none { continue }
      for other in 1..=3 {
        var moved = copy plan
        moved[place].slot.barber = other
        if fits_by_name(shop, editing, Order { ..order, wanted: barber }, moved, now) {
          return (barber, 1)
        }
      }
    }
  }

  none
}

// The same, from the real rules.
fn answer(shop: Shop, editing: Int?, order: Order, now: Minute) -> (Int, Int)? {
  trial = try fitting(shop, editing, order, now)
  after = forecast(trial.shop, now)
  moves = diary(shop, now, except: editing)
    .count(it => slot_of(after, it.card.id)?.barber != it.slot.barber)
  if moves <= 1 { ((try trial.slot).barber, moves) } else { none }
}

const choices: List<Int?> = [none, 1, 2, 3]

test "a booking gets the first barber who'd do, and moves nobody without need" (
  steps: Day,
  ask: Ask,
) {
  through_a_day(steps, (shop, now) => {
    editing = edited(shop, ask)

    // Someone who takes anyone and is late goes to whoever is free first, which the model can't
    // say.
    if diary(shop, now).any(it => it.card.order.wanted is none and is_late(it)) { return }
    for wanted in choices {
      order = order_for(ask, wanted, now)
      if diary(shop, now).any(it => it.card.id == editing and books_nothing(it, order)) { continue }
      expect answer(shop, editing, order, now) == model(shop, editing, order, now)
    }
  })
}

// Whether an edit changes nothing, or only lets someone who's late take anyone.
fn books_nothing(entry: Entry, order: Order) -> Bool {
  order == entry.card.order
    or (is_late(entry) and order == Order { ..entry.card.order, wanted: none })
}

test "if a barber fits, anyone fits, unless that's only a late booking left as it is" (
  steps: Day,
  ask: Ask,
) {
  through_a_day(steps, (shop, now) => {
    editing = edited(shop, ask)
    if fitting(shop, editing, order_for(ask, none, now), now) is not none { return }
    for barber in 1..=3 {
      order = order_for(ask, barber, now)
      expect fitting(shop, editing, order, now) is none
        or diary(shop, now)
          .any(it => it.card.id == editing and it.card.order == order and is_late(it))
    }
  })
}

test "a booking makes no appointment later, and changes nobody's order" (steps: Day, ask: Ask) {
  through_a_day(steps, (shop, now) => {
    editing = edited(shop, ask)
    for wanted in choices {
      trial = fitting(shop, editing, order_for(ask, wanted, now), now) else continue
      expect trial.shop.card(trial.id)?.order == order_for(ask, wanted, now)
      (before, after) =
        (diary(shop, now, except: trial.id), diary(trial.shop, now, except: trial.id))
      expect after.map(it => it.card.order) == before.map(it => it.card.order)
      for place, it in after {
        expect it.slot.start <= before[place].slot.start
        expect it.card.order.wanted is none or it.card.order.wanted == it.slot.barber
      }
    }
  })
}

// Everyone comes in time, each cut ends `early`, and the barbers do what the board says.
fn work_until(edit shop: Shop, from: Minute, end: Minute, early: Int) {
  for card in shop.cards.filter(it => it.is_pending() and not it.has_lost_place(from)) {
    shop.wait(card.id, from)
  }

  for now in from..=end {
    for card in copy shop.cards {
      if minutes_left(shop, card, now) is some(left) and left <= early { shop.finish(card.id, now) }
    }

    for barber in 1..=3 {
      match chair_of(shop, barber, forecast(shop, now), now) {
        :ready_for(card) => shop.seat(card.id, barber, now)
        :break_due(id) => shop.start_break(id, now)
        else => {}
      }
    }
  }
}

test "after a booking and a reload, everyone sits down as promised while no barber is behind" (
  steps: Day,
  ask: Ask,
  early: Few,
) {
  through_a_day(steps, (shop, now) => {
    trial = fitting(shop, none, order_for(ask, none, now), now) else return
    promised = diary(trial.shop, now)
    has_run_over = shop.cards.any(card => minutes_left(shop, card, now) is some(left) and left < 0)
    if has_run_over or promised.any(is_late) { return }
    expect promised.last()?.slot == trial.slot
    var reloaded = json.decode<Shop>(json.encode(trial.shop)) catch _ { panic("it was just saved") }
    work_until(edit reloaded, now, now + 50, early) catch _ {
      panic("the board's moves are allowed")
    }

    for it in promised {
      expect reloaded.card(it.card.id)?.stage
          is some(:in_chair(barber, since) | :done(barber, since, _))
        and (barber, since) == (it.slot.barber, it.slot.start)
    }
  })
}
