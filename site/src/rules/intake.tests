import json
import ./fixtures { al, bo, haircut, join, planned_for, small_shop, trim }
import ./team { Name }

fn booking(at: Minute) -> Order {
  Order { name: "Kim", service: haircut, wanted: al, appointment: at }
}

test "an appointment fits just before or just after another, and nowhere between" {
  var shop = small_shop()
  other = join(edit shop, haircut, wanted: al, booked: 60)
  clashes = [30, 31, 60, 89, 90].map(at => try_order(shop, none, booking(at), 0).clash)
  expect clashes == [none, :holds_up(other), :not_free_until(90), :not_free_until(90), none]
  expect take_order(edit shop, none, booking(89), 0) fails Refusal.double_booked
  expect shop.cards.size == 1
}

test "an appointment can be moved a little later without clashing with itself" {
  var shop = small_shop()
  id = take_order(edit shop, none, booking(60), 0)
  take_order(edit shop, id, booking(70), 0)
  expect shop.cards.map(card => card.order.appointment) == [70]
}

test "an appointment that's running late can still be renamed" {
  var shop = small_shop()
  id = take_order(edit shop, none, booking(10), 0)
  shop.seat(join(edit shop, haircut), al, 0)
  take_order(edit shop, id, Order { ..booking(10), name: "Kimberly" }, 0)
  expect shop.cards[0].order.name == "Kimberly"
}

fn with_anyone(at: Minute) -> Order { Order { ..booking(at), wanted: none } }

test "a booking with anyone takes a free barber before it moves someone" {
  var shop = small_shop()
  first = take_order(edit shop, none, with_anyone(60), 0)
  second = take_order(edit shop, none, with_anyone(50), 0)
  expect [first, second].map(id => planned_for(shop, id, 0)) == [(al, 60), (bo, 50)]
}

test "a booking with anyone keeps its barber, until that one is behind or goes home" {
  var shop = small_shop()
  other = take_order(edit shop, none, booking(60), 0)
  id = take_order(edit shop, none, with_anyone(60), 0)
  shop.remove(other)
  expect planned_for(shop, id, 0) == (bo, 60)
  var short_handed = copy shop
  short_handed.set_in(bo, false)
  expect planned_for(short_handed, id, 0) == (al, 60)
  shop.seat(join(edit shop, haircut), bo, 40)
  expect planned_for(shop, id, 40) == (al, 60)
}

test "a booking fits if the forecast moves two customers out of its way by itself" {
  var shop = small_shop()
  shop.add_barber("Cy")
  cy = shop.team.barbers[2].id
  for at in [60, 70] {
    take_order(edit shop, none, Order { ..with_anyone(at), service: trim }, 0)
  }

  take_order(edit shop, none, booking(55), 0)
  expect shop.cards.map(card => planned_for(shop, card.id, 0)) == [(cy, 60), (cy, 70), (al, 55)]
}

test "a move can make room by pushing a break past someone who's out" {
  var shop = small_shop()
  shop.step_out(take_order(edit shop, none, booking(0), 0), 40, 0)
  moved = take_order(edit shop, none, with_anyone(0), 0)
  shop.pencil_in(moved, bo)
  shop.plan_break(al, 20, 15, 0)
  id = take_order(edit shop, none, Order { ..booking(30), service: trim }, 0)
  expect [moved, id].map(it => planned_for(shop, it, 0)) == [(al, 0), (al, 30)]
}

test "a board that was saved with no barbers penciled in opens, and makes room" {
  saved = """
    \{"team":\{"barbers":[\{"id":1,"name":"Al","offers":[1]},\{"id":2,"name":"Bo","offers":[1]}],
    "services":[\{"id":1,"name":"Haircut","minutes":30}]},"breaks":[],"next_id":4,
    "cards":[\{"id":3,"order":\{"name":"Pat","service":1,"appointment":60},"stage":"booked","added":0}]}
    """
  var shop = json.decode<Shop>(saved)
  expect planned_for(shop, 3, 0) == (al, 60)
  id = take_order(edit shop, none, booking(60), 0)
  expect [3, id].map(it => planned_for(shop, it, 0)) == [(bo, 60), (al, 60)]
}

test "a booking past the finish can be renamed or changed to anyone, and nothing else" {
  var shop = small_shop()
  id = take_order(edit shop, none, booking(60), 0)
  shop.set_shop_hours(0, none, 30)
  expect try_order(shop, id, booking(55), 0).clash == :past_finish(30)
  expect try_order(shop, id, Order { ..booking(60), service: trim }, 0).clash == :past_finish(30)
  take_order(edit shop, id, Order { ..booking(60), name: "Kimberly" }, 0)
  take_order(edit shop, id, with_anyone(60), 0)
  expect planned_for(shop, id, 0) == (al, 60)
}

test "a booking whose barber has gone home can change to anyone, and runs as little over as it can" {
  var shop = small_shop()
  for name in ["Cy", "Di"] { shop.add_barber(Name(name)) }
  [_, _, cy, di] = shop.team.barbers.map(it => it.id) else panic("there are four")
  id = take_order(edit shop, none, booking(60), 0)
  shop.set_in(al, false)
  shop.set_own_hours(bo, none, 70, 0)
  shop.set_own_hours(cy, none, 80, 0)
  shop.set_own_hours(di, 120, none, 0)
  take_order(edit shop, id, with_anyone(60), 0)
  expect planned_for(shop, id, 0) == (cy, 60)
}

test "an appointment from later on is moved, to leave a gap for the walk-in whom a booking pushes" {
  var shop = small_shop()
  shop.set_own_hours(al, none, 90, 0)
  walk_in = join(edit shop, haircut, wanted: al)
  take_order(edit shop, none, booking(30), 0)
  moved = take_order(edit shop, none, with_anyone(60), 0)
  id = take_order(edit shop, none, booking(0), 0)
  expect [id, walk_in, moved].map(it => planned_for(shop, it, 0)) == [(al, 0), (al, 60), (bo, 60)]
}

test "a booking whose barber has gone home can change to anyone before the others have started" {
  var shop = small_shop()
  id = take_order(edit shop, none, booking(60), 0)
  shop.set_in(al, false)
  shop.set_own_hours(bo, 90, none, 0)
  expect try_order(shop, none, with_anyone(60), 0).clash == :not_free_until(90)
  take_order(edit shop, id, with_anyone(60), 0)
  expect planned_for(shop, id, 0) == (bo, 90)
}
