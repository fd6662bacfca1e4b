import ./fixtures { al, bo, haircut, join, small_shop, trim }

fn ids(shop: Shop) -> List<Int> { shop.cards.map(card => card.id) }

test "a place is kept up to the agreed minute, and not after it" {
  now = each(20, 21)
  var shop = small_shop()
  first = join(edit shop, haircut)
  second = join(edit shop, haircut)
  shop.step_out(first, 20, 0)
  shop.wait(first, now)
  expect ids(shop) == if now == 20 { [first, second] } else { [second, first] }
}

test "a lost place can't be won back by a new time, or by way of a chair" {
  var shop = small_shop()
  first = join(edit shop, haircut)
  second = join(edit shop, haircut)
  shop.step_out(first, 5, 0)
  var seated = copy shop
  seated.seat(first, al, 6)
  seated.wait(first, 6)
  shop.step_out(first, 30, 6)
  expect ids(shop) == [second, first] and ids(seated) == [second, first]
}

test "an appointment is held for ten minutes, and then becomes a walk-in" {
  now = each(70, 71)
  var shop = small_shop()
  id = join(edit shop, haircut, wanted: al, booked: 60)
  shop.wait(id, now)
  expect (shop.cards[0].order.appointment is none) == (now == 71)
}

test "stepping out before an appointment doesn't put it at risk" {
  var shop = small_shop()
  id = join(edit shop, haircut, wanted: al, booked: 60)
  shop.step_out(id, 20, 0)
  expect not shop.cards[0].has_lost_place(70) and shop.cards[0].has_lost_place(71)
}

test "a chair takes one customer, for a service that its barber offers" {
  var shop = small_shop()
  cut = join(edit shop, haircut)
  tidy = join(edit shop, trim)
  expect shop.seat(tidy, bo, 0) fails Refusal.not_offered
  shop.seat(cut, al, 0)
  expect shop.seat(tidy, al, 0) fails Refusal.chair_taken
  expect shop.seat(cut, bo, 0) fails Refusal.already_seated
}

test "a cut is finished once, and teaches only its own barber" {
  var shop = small_shop()
  id = join(edit shop, haircut)
  expect shop.finish(id, 0) fails Refusal.not_seated
  shop.seat(id, bo, 5)
  shop.finish(id, 25)
  expect shop.finish(id, 40) fails Refusal.not_seated
  expect shop.wait(id, 40) fails Refusal.already_done
  expect shop.team.choices(haircut, none).map(it => it.minutes) == [30, 25]
}

test "a card that nobody could serve, or a time in the past, is refused" {
  var shop = small_shop()
  expect join(edit shop, trim, wanted: bo) fails Refusal.not_offered
  expect join(edit shop, trim, booked: -1) fails Refusal.time_passed
  id = join(edit shop, trim)
  expect shop.step_out(id, 9, 10) fails Refusal.time_passed
}

test "a break waits for the chair to empty, and then runs in full" {
  var shop = small_shop()
  id = join(edit shop, haircut)
  lunch = shop.plan_break(al, 10, 15, 0)
  shop.seat(id, al, 0)
  expect shop.start_break(lunch, 10) fails Refusal.chair_taken
  shop.finish(id, 30)
  shop.start_break(lunch, 30)
  expect shop.breaks[0].is_running(44) and not shop.breaks[0].is_running(45)
}
