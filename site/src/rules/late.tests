// What becomes of late appointments that take anyone, on generated diaries.
import random
import ./card { Order }
import ./chair { chair_of }
import ./diary_days { day_that_falls_behind, three_chairs, through_a_diary, turns_in, with_hours }
import ./diary_model { Turn, is_over, play, stay }
import ./forecast { forecast }
import ./hours { ClockTime }
import ./intake { take_order }
import ./offers { take_anyone }
import ./seating { seat, start_break }
import ./stepping_out { hold_place, time_to_be_back }
import ./suggestions { suggested_barber }
import ./team { Length }

// It's minute 20. The diary is overbooked, as it is after long cuts, and some customers are out.
fn crowded_shop(seed: Int) -> Shop {
  var rng = random.new(seed), shop = three_chairs()
  shop.add_barber("Di")
  shop.add_service("Fringe", 5)
  barbers = shop.team.barbers.map(it => it.id)
  services = shop.team.services.map(it => it.id)
  for _ in 0..rng.between(3, 12) {
    // Al is the busiest.
    barber = if rng.chance(0.5) { 1 } else { barbers[rng.below(4)] }
    (service, at) = (services[rng.below(3)], 10 + 5 * rng.below(8))
    if rng.chance(0.1) { shop.plan_break(barber, at, 15, 0) }
    if not shop.team.can_do(barber, service) { continue }
    wanted = if rng.chance(0.4) { some(barber) } else { none }
    id = shop.add(Order { name: "Pat", service, wanted, appointment: at }, 0)
    shop.pencil_in(id, barber)
    if rng.chance(0.2) { shop.step_out(id, 20 + 5 * rng.below(14), 0) } else { shop.wait(id, 0) }
  }

  for barber in barbers {
    id = shop.add(Order { name: "Lee", service: 1 }, 0)
    if rng.chance(0.1) {
      shop.set_in(barber, false)
    } else if rng.chance(0.5) {
      shop.seat(id, barber, rng.below(20))
    }
  }

  shop
}

// Each is checked with no hours, and then with some.
fn on_late_days(seed: Int, check: fn(Shop, Minute)) {
  through_a_diary(day_that_falls_behind(seed), (shop, now) => {
    check(shop, now)
    check(with_hours(shop, seed, now), now)
  })

  for more in 0..10 {
    shop = crowded_shop(seed + more) catch _ { continue }
    check(shop, 20)
    check(with_hours(shop, seed - more, 20), 20)
  }
}

// Whether a turn is as it was, or sooner, or just as soon and now within hours.
fn is_no_worse(shop: Shop, id: Int, turn: Turn, was: Turn) -> Bool {
  if turn.start != was.start { return turn.start < was.start }
  turn == was or (is_over(shop, id, was) and not is_over(shop, id, turn))
}

test "whoever leaves their barber gains by it, and no appointment or break is later" (seed: u32) {
  on_late_days(seed, (shop, now) => {
    turns = turns_in(shop, now)
    for id, stayed in stay(shop, shop.cards, now).turns {
      expect is_no_worse(shop, id, turns[id], stayed)
      expect turns[id].barber == stayed.barber or not is_over(shop, id, turns[id])
    }
  })
}

test "those who are late move as they do in the model" (seed: u32) {
  on_late_days(seed, (shop, now) => {
    expect turns_in(shop, now) == play(shop, shop.cards, now).turns
  })
}

test "changing to anyone, by the card or in the form, makes no appointment or break later" (
  seed: u32,
) {
  on_late_days(seed, (shop, now) => {
    before = turns_in(shop, now)
    for card in shop.cards.filter(it => before.has(it.id) and it.order.wanted is not none) {
      var by_card = copy shop, by_form = copy shop
      take_anyone(edit by_card, card, now)
      take_order(edit by_form, card.id, Order { ..card.order, wanted: none }, now)
      for after in [turns_in(by_card, now), turns_in(by_form, now)] {
        expect before.all((id, was) => after[id].start <= was.start)
        expect is_no_worse(shop, card.id, after[card.id], before[card.id])
      }
    }
  })
}

test "seating whoever is suggested, or letting them out until it's time, changes no slot" (
  seed: u32,
) {
  on_late_days(seed, (shop, now) => {
    slots = forecast(shop, now)
    for card in shop.cards.filter(it => it.stage is :waiting) {
      var out = copy shop, seated = copy shop
      hold_place(
        edit out,
        card.id,
        time_to_be_back(slot_of(slots, card.id) else continue, now),
        now,
      )
      expect forecast(out, now) == slots
      seat(edit seated, card.id, suggested_barber(shop, card, slots, now) else continue, now)
      expect Set.of(forecast(seated, now)) == Set.of(slots)
    }
  })
}

// The same days, with one more break that's due about now. Its barber may not have started yet.
fn with_a_break_due(seed: Int, check: fn(Shop, Minute)) {
  var rng = random.new(seed)
  on_late_days(seed, (shop, now) => {
    for barber in shop.team.barbers.filter(it => it.is_in) {
      var after = copy shop
      minutes = Length(5 * rng.between(1, 4))
      after.plan_break(barber.id, max(0, now - 5 * rng.below(3)), minutes, 0)
      if rng.chance(0.5) {
        after.set_own_hours(barber.id, ClockTime(now + 20), none, now)
      }

      check(after, now)
    }
  })
}

test "starting a break that a chair suggests changes no slot, and agrees with the model" (
  seed: u32,
) {
  with_a_break_due(seed, (shop, now) => {
    slots = forecast(shop, now)
    for barber in shop.team.barbers {
      :break_due(id) = chair_of(shop, barber.id, slots, now) else continue
      var after = copy shop
      start_break(edit after, id, now)
      expect Set.of(forecast(after, now)) == Set.of(slots)
      expect turns_in(after, now + 1) == play(after, after.cards, now + 1).turns
    }
  })
}

// Unless Kim were penciled in, she'd be planned with Al as soon as Pat had sat down elsewhere.
test "seating someone who has moved doesn't reshuffle those whose barber has gone home" {
  var shop = three_chairs()
  pat = take_order(edit shop, none, Order { name: "Pat", service: 2, appointment: 30 }, 0)
  kim = take_order(edit shop, none, Order { name: "Kim", service: 1, appointment: 40 }, 0)
  shop.pencil_in(kim, 2)
  shop.seat(shop.add(Order { name: "Joe", service: 1 }, 0), 1, 0)
  shop.wait(pat, 30)
  shop.set_in(2, false)
  expect [pat, kim].map(id => turns_in(shop, 30)[id])
    == [Turn { barber: 3, start: 30 }, Turn { barber: 3, start: 40 }]
  seat(edit shop, pat, 3, 30)
  expect turns_in(shop, 30)[kim] == Turn { barber: 3, start: 40 }
}

// Both would run past their barber's finish. Unless they were penciled in, the break would put Pat
// behind it, and they'd leave in another order.
test "nor does starting a break reshuffle those who have moved" {
  var shop = three_chairs()
  ids = [(1, 0), (2, 15)].map(((barber, at)) => {
    id = shop.add(Order { name: "Pat", service: 1, appointment: at }, 0)
    shop.pencil_in(id, barber)
    id
  })

  shop.set_own_hours(1, none, 15, 0)
  shop.set_own_hours(2, none, 35, 0)
  shop.set_own_hours(3, 5, none, 0)
  rest = shop.plan_break(1, 0, 5, 0)
  promised = ids.map(id => turns_in(shop, 0)[id])
  expect promised == [Turn { barber: 2, start: 0 }, Turn { barber: 3, start: 15 }]
  expect chair_of(shop, 1, forecast(shop, 0), 0) == :break_due(rest)
  start_break(edit shop, rest, 0)
  expect ids.map(id => turns_in(shop, 0)[id]) == promised
}

test "someone stays with their barber, if leaving would cost another their gap there" {
  var shop = three_chairs()
  shop.seat(shop.add(Order { name: "Joe", service: 1 }, 0), 1, 0)
  pat = take_order(edit shop, none, Order { name: "Pat", service: 2, appointment: 30 }, 0)
  ids = [(2, 31), (1, 32), (2, 33)].map(
    ((service, at)) => shop.add(Order { name: "Kim", service, wanted: 1, appointment: at }, 0)
  )
  shop.step_out(ids[0], 65, 30)

  // Without Pat the haircut would fit before 65, and the last trim would have to wait for that.
  expect ([pat] + ids).map(id => turns_in(shop, 30)[id].start) == [33, 65, 75, 43]
}

// Pat is out until 30, so Kim's haircut has to follow, and Lee's trim is fitted in ahead of both.
test "someone stays past their barber's finish, if leaving would cost another their gap there" {
  var shop = three_chairs()
  (pat, kim, lee) = (
    take_order(edit shop, none, Order { name: "Pat", service: 2, appointment: 0 }, 0),
    take_order(edit shop, none, Order { name: "Kim", service: 1, wanted: 1, appointment: 10 }, 0),
    shop.add(Order { name: "Lee", service: 2, wanted: 1, appointment: 15 }, 0),
  )
  shop.step_out(pat, 30, 0)
  shop.set_own_hours(1, none, 35, 0)
  shop.wait(lee, 15)
  expect [lee, pat, kim].map(id => turns_in(shop, 15)[id].start) == [15, 30, 40]

  // Nor does seating Lee change anyone's time. Without Lee, Pat would leave.
  seat(edit shop, lee, 1, 15)
  expect [pat, kim].map(id => turns_in(shop, 15)[id])
    == [Turn { barber: 1, start: 30 }, Turn { barber: 1, start: 40 }]
  shop.remove(lee)
  expect [pat, kim].map(id => turns_in(shop, 15)[id])
    == [Turn { barber: 3, start: 30 }, Turn { barber: 1, start: 15 }]
}

test "a booking for the afternoon changes nobody's slot" (seed: u32) {
  on_late_days(seed, (shop, now) => {
    var after = copy shop
    take_order(edit after, none, Order { name: "Lee", service: 1, appointment: 999 }, now) catch _ {
      return
    }

    expect forecast(after, now).filter(it => it.start < 999).sorted_by(it => (it.barber, it.start))
      == forecast(shop, now).sorted_by(it => (it.barber, it.start))
  })
}
