import ./fixtures { al, bo, haircut, join, small_shop, trim }

fn suggestions(shop: Shop, now: Minute) -> List<Int?> {
  shop.cards.map(card => suggested_barber(shop, card, forecast(shop, now), now))
}

test "a later trim is suggested first only while it fits before the haircut that's ahead" {
  var shop = small_shop()
  shop.step_out(join(edit shop, haircut, wanted: al), 15, 0)
  join(edit shop, trim)
  expect suggestions(shop, 5) == [none, al]
  expect passed_by(shop, shop.cards[1], forecast(shop, 5)) == [shop.cards[0]]
  expect suggestions(shop, 6) == [none, none]
}

test "nobody who's out of the shop is suggested" {
  var shop = small_shop()
  shop.step_out(join(edit shop, haircut), 0, 0)
  join(edit shop, haircut, booked: 0)
  expect suggestions(shop, 0) == [none, none]
}

test "seating someone out of turn names whom it delays, and by how much" {
  var shop = small_shop()
  first = join(edit shop, haircut, wanted: al)
  join(edit shop, haircut, wanted: bo)
  last = join(edit shop, trim)
  var after = copy shop
  after.seat(last, al, 0)
  expect delays(shop, after, 0) == [Delay { id: first, minutes: 10 }]
}

test "accepting anyone is offered only when it's sooner" {
  var shop = small_shop()
  for _ in 0..2 { join(edit shop, haircut, wanted: al) }
  join(edit shop, trim, wanted: al)
  slots = forecast(shop, 0)
  offers = shop.cards.map(card => sooner_with_anyone(shop, card, slots, 0))
  expect offers.map(offer => offer.map(it => (it.barber, it.start))) == [none, (bo, 0), none]
}

test "a quote stands until the customer asks for something else" {
  var shop = small_shop()
  join(edit shop, haircut, wanted: al)
  id = join(edit shop, haircut, wanted: al)
  record_quotes(edit shop, 0)
  record_quotes(edit shop, 5)
  expect shop.cards[1].quoted == 30
  shop.amend(id, Order { name: "Pat", service: haircut }, 5)
  record_quotes(edit shop, 5)
  expect shop.cards[1].quoted == 5
  shop.step_out(id, 45, 5)
  record_quotes(edit shop, 5)
  expect shop.cards[1].quoted == 45
}

type Few = Int where 0 <= it <= 7
type Pair = Int where 1 <= it <= 2
type Minutes = Int where 1 <= it <= 40

// A step names a card or a break by its position, and a time by how far off it is.
type Step =
  | walk_in(service: Pair, wanted: Pair?)
  | book(service: Pair, wanted: Pair?, after: Minutes)
  | plan_break(barber: Pair, after: Few, minutes: Minutes)
  | start_break(place: Few)
  | step_out(place: Few, minutes: Minutes)
  | come_in(place: Few)
  | seat(place: Few, barber: Pair)
  | finish(place: Few)
  | pass(minutes: Few)

fn take_step(edit shop: Shop, edit now: Minute, step: Step) {
  ids = shop.cards.map(card => card.id)
  match step {
    :walk_in(service, wanted) => shop.add(Order { name: "Pat", service, wanted }, now)
    :book(service, wanted, after) =>
      shop.add(Order { name: "Pat", service, wanted, appointment: now + after }, now)
    :plan_break(barber, after, minutes) => shop.plan_break(barber, now + after, minutes, now)
    :start_break(place) => shop.start_break(shop.breaks.get(place)?.id else return, now)
    :step_out(place, minutes) => shop.step_out(ids.get(place) else return, now + minutes, now)
    :come_in(place) => shop.wait(ids.get(place) else return, now)
    :seat(place, barber) => shop.seat(ids.get(place) else return, barber, now)
    :finish(place) => shop.finish(ids.get(place) else return, now)
    :pass(minutes) => now += minutes * 2
  }
}

// Takes the steps that the shop allows, and checks it after each.
fn through_a_day(steps: [Step], check: fn(Shop, Minute)) {
  var shop = small_shop(), now = 0
  for step in steps {
    take_step(edit shop, edit now, step) catch _ { continue }
    check(shop, now)
  }
}

test "following a suggestion delays nobody" (steps: List<Step>) {
  through_a_day(steps, (shop, now) => {
    for place, suggestion in suggestions(shop, now) {
      var after = copy shop
      after.seat(shop.cards[place].id, suggestion else continue, now)
      expect delays(shop, after, now) == []
    }
  })
}

test "a newcomer gets the time that they were quoted, and delays nobody" (steps: List<Step>) {
  wanted = each(none, some(al))
  through_a_day(steps, (shop, now) => {
    quoted = quote(shop, haircut, wanted, forecast(shop, now), now)
    var after = copy shop
    id = after.add(Order { name: "Pat", service: haircut, wanted }, now)
    expect quoted?.start == slot_of(forecast(after, now), id)?.start
    expect delays(shop, after, now) == []
  })
}

test "accepting anyone saves just what was offered" (steps: List<Step>) {
  through_a_day(steps, (shop, now) => {
    slots = forecast(shop, now)
    for card in shop.cards.filter(it => it.is_pending()) {
      var after = copy shop
      after.amend(card.id, Order { ..card.order, wanted: none }, now)
      best = sooner_with_anyone(shop, card, slots, now)?.start else slot_of(slots, card.id)?.start
      expect slot_of(forecast(after, now), card.id)?.start == best
    }
  })
}

test "stepping out until the time to be back changes nobody's slot" (steps: List<Step>) {
  through_a_day(steps, (shop, now) => {
    slots = forecast(shop, now)
    for card in shop.cards.filter(it => it.stage is :waiting) {
      var after = copy shop
      after.step_out(card.id, time_to_be_back(slot_of(slots, card.id) else continue, now), now)
      expect forecast(after, now) == slots
    }
  })
}

test "whoever is in a chair has it from this minute" (steps: List<Step>) {
  through_a_day(steps, (shop, now) => {
    for card in shop.cards {
      barber = card.chair() else continue
      expect slot_of(forecast(shop, now), card.id).map(it => (it.barber, it.start)) == (barber, now)
    }
  })
}
