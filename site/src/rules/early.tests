import random
import ./card { Order }
import ./chair { Chair, chair_of }
import ./cost { cost_of, later_breaks }
import ./diary_days { three_chairs, with_hours }
import ./fixtures { al, bo, haircut, join, planned_for, small_shop, trim }
import ./late { settle }
import ./seating { seat }

fn arrives(edit shop: Shop, service: Int, wanted: Int?, booked: Minute) -> ignorable Int {
  id = join(edit shop, service, wanted: wanted, booked: booked)
  shop.pencil_in(id, al)
  shop.wait(id, 0)
  id
}

fn early_with(shop: Shop, barber: Int, now: Minute) -> Int? {
  :early(card, _) = chair_of(shop, barber, forecast(shop, now), now) else return none
  card.id
}

test "someone who's too long for the gap doesn't hold up the next who's early" {
  var shop = small_shop()
  join(edit shop, trim, wanted: al, booked: 10)
  arrives(edit shop, haircut, al, 20)
  quick = arrives(edit shop, trim, al, 50)
  expect [0, 1].map(now => early_with(shop, al, now)) == [quick, none]
}

test "a chair that's held, or is due for a break, suggests nobody early" {
  var held = small_shop()
  arrives(edit held, trim, al, 60)
  var resting = copy held
  join(edit held, haircut, booked: 0)
  id = resting.plan_break(al, 0, 15, 0)
  expect chair_of(held, al, forecast(held, 0), 0) is :held_for(_, 10)
  expect chair_of(resting, al, forecast(resting, 0), 0) == :break_due(id)
}

test "a cut can run into the slot of someone who takes anyone, if they're no later elsewhere" {
  var shop = small_shop()
  out = join(edit shop, haircut)
  shop.step_out(out, 5, 0)
  pat = arrives(edit shop, trim, al, 60)
  expect planned_for(shop, out, 0) == (al, 5) and early_with(shop, al, 0) == pat
  seat(edit shop, pat, al, 0)
  expect planned_for(shop, out, 0) == (bo, 5)
}

// The haircut would move from Bo into the time that's freed, and take the trim's gap.
test "a cut that fits the gap isn't suggested, if whoever moves up would delay another" {
  var shop = small_shop()
  shop.step_out(join(edit shop, haircut), 25, 0)
  last = join(edit shop, trim)
  shop.step_out(last, 20, 0)
  pat = arrives(edit shop, trim, al, 40)
  expect chair_of(shop, al, forecast(shop, 0), 0) == :free(20)
  var after = copy shop
  seat(edit after, pat, al, 0)
  expect [shop, after].map(it => planned_for(it, last, 0)) == [(al, 20), (al, 55)]
}

// The walk-in would run 10 minutes past Bo's finish, and would rather run 5 past Al's.
test "nor is it suggested if whoever moves up would keep the barber later" {
  var shop = small_shop()
  shop.step_out(join(edit shop, haircut), 45, 0)
  pat = arrives(edit shop, haircut, al, 40)
  shop.set_own_hours(al, none, 70, 0)
  shop.set_own_hours(bo, none, 65, 0)
  expect early_with(shop, al, 0) is none
  var after = copy shop
  seat(edit after, pat, al, 0)
  cost = cost_of(shop, after, 0)
  expect cost.delayed == [] and cost.kept.map(it => (it.barber, it.end)) == [(al, 75)]
}

test "whoever had moved to another barber stays there, as for any suggestion" {
  var shop = small_shop()
  pat = arrives(edit shop, trim, al, 10)
  kim = arrives(edit shop, haircut, none, 15)
  expect planned_for(shop, kim, 0) == (bo, 15) and early_with(shop, al, 0) == pat
  seat(edit shop, pat, al, 0)
  expect planned_for(shop, kim, 0) == (bo, 15)
}

// Pat stays past Al's finish only because Lee has been fitted in ahead of both Pat and Kim.
test "someone who was fitted in stops holding another back once they've sat down early" {
  var shop = three_chairs()
  (pat, kim) = (arrives(edit shop, trim, none, 0), arrives(edit shop, haircut, al, 10))
  lee = arrives(edit shop, trim, al, 15)
  shop.step_out(pat, 30, 0)
  shop.set_own_hours(al, none, 35, 0)
  expect [lee, pat, kim].map(id => planned_for(shop, id, 0)) == [(al, 15), (al, 30), (al, 40)]
  expect early_with(shop, al, 0) == lee
  seat(edit shop, lee, al, 0)
  expect [pat, kim].map(id => planned_for(shop, id, 0)) == [(3, 30), (al, 10)]
}

// It's minute 20. Most appointments are in the shop, and most walk-ins are out.
fn early_crowd(seed: Int) -> Shop {
  var rng = random.new(seed), shop = three_chairs()
  for _ in 0..rng.between(2, 9) {
    (barber, service) = (rng.between(1, 3), rng.between(1, 2))
    if not shop.team.can_do(barber, service) { continue }
    if rng.chance(0.15) { shop.plan_break(barber, 25 + 5 * rng.below(10), 15, 0) }
    wanted = if rng.chance(0.5) { some(barber) } else { none }
    appointment = if rng.chance(0.7) { some(15 + 5 * rng.below(14)) } else { none }
    id = shop.add(Order { name: "Pat", service, wanted, appointment }, 0)
    shop.pencil_in(id, barber)
    if rng.chance(if appointment is none { 0.7 } else { 0.1 }) {
      shop.step_out(id, 25 + 5 * rng.below(10), 0)
    } else if rng.chance(0.8) {
      shop.wait(id, 0)
    }
  }

  for barber in 1..=3 {
    if rng.chance(0.1) {
      shop.set_in(barber, false)
    } else if rng.chance(0.3) {
      shop.seat(shop.add(Order { name: "Lee", service: 1 }, 0), barber, rng.below(20))
    }
  }

  if rng.chance(0.5) { with_hours(shop, seed, 20) } else { shop }
}

// Whether an early start would be free, by the measures that the forms use. Those who take anyone
// are penciled in first, unless nobody else's slot changes without that.
fn is_harmless(shop: Shop, id: Int, barber: Int, now: Minute) -> Bool {
  slots = forecast(shop, now)
  var plain = copy shop, penciled = settle(shop, now).shop
  plain.seat(id, barber, now)
  penciled.seat(id, barber, now)
  changed = forecast(plain, now).filter(slot => slot.job != :cut(id) and not slots.has(slot))
  after = if changed.is_empty() { plain } else { penciled }
  cost_of(shop, after, now).is_nothing() and later_breaks(slots, forecast(after, now)).is_empty()
}

// README.md's rule, a minute at a time through the barber's lane.
fn model(shop: Shop, barber: Int, now: Minute) -> Chair? {
  lane = forecast(shop, now).filter(slot => slot.barber == barber)
  hours = shop.team.hours_of(barber, now)
  if now < (hours.start else now) or now >= (hours.finish else now + 1) { return none }
  if lane.any(slot => slot.start == now) { return none }
  for minute in now..=(lane.map(slot => slot.start).max() else now) {
    some(:cut(id)) = lane.first_where(slot => slot.start == minute)?.job else continue
    card = try shop.card(id)
    booked = card.order.appointment else continue
    if card.stage is :waiting and booked > now and is_harmless(shop, id, barber, now) {
      return :early(card, booked - now)
    }
  }

  none
}

test "a chair suggests whom the model does, and following it costs nobody anything" (seed: u32) {
  for more in 0..10 {
    shop = early_crowd(Int(seed) + more) catch _ { continue }
    slots = forecast(shop, 20)
    for barber in 1..=3 {
      chair = chair_of(shop, barber, slots, 20)
      expect model(shop, barber, 20) == if chair is :early(..) { some(chair) } else { none }
      :early(card, _) = chair else continue
      var after = copy shop
      seat(edit after, card.id, barber, 20)
      expect cost_of(shop, after, 20).is_nothing()
      expect later_breaks(slots, forecast(after, 20)) == []
    }
  }
}
