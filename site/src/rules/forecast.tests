import ./days { Step, through_a_day }
import ./fixtures { al, bo, haircut, join, planned_for, small_shop, trim }
import ./hours { ClockTime }

// The barber and the start for each card, in the order of the line.
fn starts(shop: Shop, now: Minute) -> List<(Int, Minute)?> {
  shop.cards.map(card => planned_for(shop, card.id, now))
}

test "someone who'll take anyone passes those who are waiting for one barber" {
  var shop = small_shop()
  for wanted in [some(al), al, none, none] { join(edit shop, haircut, wanted: wanted) }
  expect starts(shop, 0) == [(al, 0), (al, 30), (bo, 0), (bo, 30)]
}

test "a cut that's under way counts for what's left of it, or three minutes once it has run over" {
  var shop = small_shop()
  shop.seat(join(edit shop, haircut), al, 0)
  join(edit shop, trim)
  expect starts(shop, 29)[1] == (al, 30)
  expect starts(shop, 30)[1] == (al, 33)
  expect starts(shop, 50)[1] == (al, 53)
}

test "walk-ins are planned around an appointment, and a short one fills the gap" {
  var shop = small_shop()
  join(edit shop, haircut, wanted: al)
  join(edit shop, trim)
  join(edit shop, haircut, wanted: al, booked: 20)
  expect starts(shop, 0) == [(al, 50), (al, 0), (al, 20)]
}

test "a late cut pushes back the appointment and then the break, in that order" {
  var shop = small_shop()
  shop.plan_break(al, 40, 15, 0)
  shop.seat(join(edit shop, haircut), al, 0)
  join(edit shop, haircut, wanted: al, booked: 20)
  join(edit shop, trim)
  expect starts(shop, 0) == [(al, 0), (al, 30), (al, 75)]
}

test "a break that has started ends by itself" {
  var shop = small_shop()
  shop.start_break(shop.plan_break(al, 0, 15, 0), 5)
  join(edit shop, trim)
  expect starts(shop, 10) == [(al, 20)]
  expect starts(shop, 25) == [(al, 25)]
}

test "the chair is kept for someone who's out, until their time has passed" {
  var shop = small_shop()
  shop.step_out(join(edit shop, haircut, wanted: al), 20, 0)
  join(edit shop, haircut, wanted: al)
  expect starts(shop, 0) == [(al, 20), (al, 50)]
  expect starts(shop, 20) == [(al, 20), (al, 50)]
  expect starts(shop, 21) == [none, (al, 21)]
}

test "a missed appointment frees the chair, but one who has checked in keeps it" {
  var shop = small_shop()
  join(edit shop, trim)
  booked = join(edit shop, haircut, wanted: al, booked: 0)
  expect starts(shop, 11) == [(al, 11), none]
  shop.wait(booked, 10)
  expect starts(shop, 11) == [(al, 41), (al, 11)]
}

test "nobody is planned before their barber's start, but a break and a cut under way are" {
  var shop = small_shop()
  shop.set_shop_hours(0, 60, none)
  shop.seat(join(edit shop, haircut), al, 0)
  shop.plan_break(bo, 10, 15, 0)
  join(edit shop, haircut, wanted: bo, booked: 30)
  join(edit shop, trim)
  expect forecast(shop, 0).map(slot => (slot.barber, slot.start))
    == [(al, 0), (bo, 10), (bo, 60), (al, 60)]
}

test "past the finish, the gap that runs least over wins, then the soonest, then the first listed" {
  (finish, expected) = each((ClockTime(25), (bo, 0)), (20, (bo, 0)), (19, (al, 10)))
  var shop = small_shop()
  shop.set_own_hours(al, 10, 30, 0)
  shop.set_own_hours(bo, none, finish, 0)
  join(edit shop, haircut)
  expect starts(shop, 0) == [expected]
  shop.set_own_hours(bo, 10, 30, 0)
  expect starts(shop, 0) == [(al, 10)] and starts(shop, 500) == [(al, 500)]
}

test "whoever is in a chair has it from this minute" (steps: List<Step>) {
  through_a_day(steps, (shop, now) => {
    for card in shop.cards {
      barber = card.chair() else continue
      expect planned_for(shop, card.id, now) == (barber, now)
    }
  })
}
