import json
import ./fixtures { al, bo, haircut, join, small_shop, trim }

fn ids(shop: Shop) -> List<Int> { shop.cards.map(card => card.id) }

test "a place is kept up to the agreed minute, and not after it" {
  now = each(20, 21)
  var shop = small_shop()
  first = join(edit shop, haircut)
  second = join(edit shop, haircut)
  shop.step_out(first, 20, 0)
  shop.wait(first, now)
  expect ids(shop) == if now == 20 { [first, second] } else { [second, first] }
}

test "a lost place can't be won back by a new time, or by way of a chair" {
  var shop = small_shop()
  first = join(edit shop, haircut)
  second = join(edit shop, haircut)
  shop.step_out(first, 5, 0)
  var seated = copy shop
  seated.seat(first, al, 6)
  seated.wait(first, 6)
  shop.step_out(first, 30, 6)
  expect ids(shop) == [second, first] and ids(seated) == [second, first]
}

test "an appointment is held for ten minutes, and then becomes a walk-in" {
  now = each(70, 71)
  var shop = small_shop()
  id = join(edit shop, haircut, wanted: al, booked: 60)
  shop.wait(id, now)
  expect (shop.cards[0].order.appointment is none) == (now == 71)
}

test "stepping out before an appointment doesn't put it at risk" {
  var shop = small_shop()
  id = join(edit shop, haircut, wanted: al, booked: 60)
  shop.step_out(id, 20, 0)
  expect not shop.cards[0].has_lost_place(70) and shop.cards[0].has_lost_place(71)
}

test "a chair takes one customer, for a service that its barber offers" {
  var shop = small_shop()
  cut = join(edit shop, haircut)
  tidy = join(edit shop, trim)
  expect shop.seat(tidy, bo, 0) fails Refusal.not_offered
  shop.seat(cut, al, 0)
  expect shop.seat(tidy, al, 0) fails Refusal.chair_taken
  expect shop.seat(cut, bo, 0) fails Refusal.already_seated
}

test "a cut is finished once, and teaches only its own barber" {
  var shop = small_shop()
  id = join(edit shop, haircut)
  expect shop.finish(id, 0) fails Refusal.not_seated
  shop.seat(id, bo, 5)
  shop.finish(id, 25)
  expect shop.finish(id, 40) fails Refusal.not_seated
  expect shop.wait(id, 40) fails Refusal.already_done
  expect shop.team.choices(haircut, none).map(it => it.minutes) == [30, 25]
}

test "a card that nobody could serve, or a time in the past, is refused" {
  var shop = small_shop()
  expect join(edit shop, trim, wanted: bo) fails Refusal.not_offered
  expect join(edit shop, trim, booked: -1) fails Refusal.time_passed
  id = join(edit shop, trim)
  expect shop.step_out(id, 9, 10) fails Refusal.time_passed
}

test "a break waits for the chair to empty, and then runs in full" {
  var shop = small_shop()
  id = join(edit shop, haircut)
  lunch = shop.plan_break(al, 10, 15, 0)
  shop.seat(id, al, 0)
  expect shop.start_break(lunch, 10) fails Refusal.chair_taken
  shop.finish(id, 30)
  shop.start_break(lunch, 30)
  expect shop.breaks[0].is_running(44) and not shop.breaks[0].is_running(45)
}

test "a break keeps the time at which it was due, but one that was saved without it still runs" {
  var shop = small_shop()
  shop.start_break(shop.plan_break(al, 10, 15, 0), 12)
  expect json.decode<Shop>(json.encode(shop)).breaks[0].was_due == 10
  earlier = json.decode<Shop>(json.encode(shop).replace(`,"was_due":10`, ""))
  expect earlier.breaks[0].was_due is none and earlier.breaks[0].is_running(26)
}

test "a penciled rank is still saved, and read, under its first name" {
  var shop = small_shop()
  shop.pencil_in(join(edit shop, haircut, booked: 10), bo, rank: 25)
  saved = json.encode(shop)
  expect saved.contains(`"penciled":2,"turn":25`)
  expect json.decode<Shop>(saved).cards[0].diary_rank(shop.team) == 25
}

test "a barber can't leave, or drop a service, in the middle of it" {
  var shop = small_shop()
  shop.seat(join(edit shop, trim), al, 0)
  expect shop.set_in(al, false) fails Refusal.mid_cut
  expect shop.set_offer(al, trim, false) fails Refusal.mid_cut
  expect shop.remove_barber(al) fails Refusal.mid_cut
  shop.set_offer(al, haircut, false)
  expect shop.team.choices(haircut, none).map(it => it.barber) == [bo]
}

test "a barber or a service can't be removed while a customer is waiting for it" {
  var shop = small_shop()
  id = join(edit shop, haircut, wanted: bo)
  expect shop.remove_barber(bo) fails Refusal.in_use
  expect shop.remove_service(haircut) fails Refusal.in_use
  shop.remove(id)
  shop.remove_barber(bo)
  shop.remove_service(haircut)
  expect shop.team.barbers.size == 1 and shop.team.services.size == 1
}

test "two barbers, or two services, can't share a name" {
  var shop = small_shop()
  expect shop.add_barber("AL") fails Refusal.name_taken
  expect shop.rename_barber(bo, "al") fails Refusal.name_taken
  expect shop.add_service("trim", 5) fails Refusal.name_taken
  shop.rename_barber(al, "AL")
}

test "a new day clears yesterday's cards, and not today's or those of a late night" {
  (evening, midnight) = (23 * 60, 24 * 60)
  var shop = small_shop()
  shop.add(Order { name: "Late", service: trim }, evening)
  expect not shop.has_leftovers(midnight + 30)
  morning = midnight + 9 * 60
  early = shop.add(Order { name: "Early", service: trim }, morning)
  expect shop.has_leftovers(morning)
  shop.clear_leftovers(morning)
  expect ids(shop) == [early] and not shop.has_leftovers(morning)
}

test "midnight doesn't clear an early card who's booked, due back or in the chair late at night" {
  (noon, midnight) = (12 * 60, 24 * 60)
  var shop = small_shop()
  booked = shop.add(Order { name: "Kim", service: trim, appointment: midnight - 5 }, noon)
  out = shop.add(Order { name: "Lee", service: trim }, noon)
  seated = shop.add(Order { name: "Pat", service: trim }, noon)
  shop.add(Order { name: "Gone", service: trim }, noon)
  shop.step_out(out, midnight + 15, midnight - 30)
  shop.seat(seated, al, midnight - 5)
  shop.clear_leftovers(midnight)
  expect ids(shop) == [booked, out, seated]
}

test "seating someone ends the break that's running, and going home drops the rest" {
  var shop = small_shop()
  shop.start_break(shop.plan_break(al, 0, 15, 0), 0)
  lunch = shop.plan_break(al, 60, 30, 0)
  id = join(edit shop, trim)
  shop.seat(id, al, 5)
  expect shop.breaks.map(it => it.id) == [lunch]
  shop.finish(id, 15)
  shop.set_in(al, false)
  expect shop.breaks.is_empty()
}
