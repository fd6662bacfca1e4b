import ./days { LongDay, Step, through_a_day }
import ./fixtures { al, bo, haircut, join, small_shop, trim }

fn suggestions(shop: Shop, now: Minute) -> List<Int?> {
  shop.cards.map(card => suggested_barber(shop, card, forecast(shop, now), now))
}

test "a later trim is suggested first only while it fits before the haircut that's ahead" {
  var shop = small_shop()
  shop.step_out(join(edit shop, haircut, wanted: al), 15, 0)
  join(edit shop, trim)
  expect suggestions(shop, 5) == [none, al]
  expect passed_by(shop, shop.cards[1], forecast(shop, 5)) == [shop.cards[0]]
  expect suggestions(shop, 6) == [none, none]
}

test "nobody who's out of the shop is suggested" {
  var shop = small_shop()
  shop.step_out(join(edit shop, haircut), 0, 0)
  join(edit shop, haircut, booked: 0)
  expect suggestions(shop, 0) == [none, none]
}

test "accepting anyone is offered only when it's sooner" {
  var shop = small_shop()
  for _ in 0..2 { join(edit shop, haircut, wanted: al) }
  join(edit shop, trim, wanted: al)
  slots = forecast(shop, 0)
  offers = shop.cards.map(card => sooner_with_anyone(shop, card, slots, 0))
  expect offers.map(offer => offer.map(it => (it.barber, it.start))) == [none, (bo, 0), none]
}

test "following a suggestion delays nobody" (steps: List<Step>) {
  through_a_day(steps, (shop, now) => {
    for place, suggestion in suggestions(shop, now) {
      var after = copy shop
      seat(edit after, shop.cards[place].id, suggestion else continue, now)
      expect cost_of(shop, after, now).delayed == []
    }
  })
}

test "accepting anyone saves just what was offered" (steps: LongDay) {
  set_time_limit(480s)
  through_a_day(steps, (shop, now) => {
    slots = forecast(shop, now)
    for card in shop.cards.filter(it => it.is_pending()) {
      var after = copy shop
      take_anyone(edit after, card, now)
      (own, offer) = (slot_of(slots, card.id), sooner_with_anyone(shop, card, slots, now))
      taken = slot_of(forecast(after, now), card.id)

      // A walk-in who takes anyone waits longer, if that runs less far past a finish.
      if offer is none and own is some(was) and taken is some(slot) and slot.start > was.start {
        expect card.order.appointment is none
        expect shop.team.overtime(slot, now) < shop.team.overtime(was, now)
      } else {
        expect taken?.start == (offer else own)?.start
      }
    }
  })
}

test "stepping out until the time to be back changes nobody's slot" (steps: LongDay) {
  through_a_day(steps, (shop, now) => {
    slots = forecast(shop, now)
    for card in shop.cards.filter(it => it.stage is :waiting) {
      var after = copy shop
      after.step_out(card.id, time_to_be_back(slot_of(slots, card.id) else continue, now), now)
      expect forecast(after, now) == slots
    }
  })
}

test "whoever is in a chair has it from this minute" (steps: List<Step>) {
  through_a_day(steps, (shop, now) => {
    for card in shop.cards {
      barber = card.chair() else continue
      expect slot_of(forecast(shop, now), card.id).map(it => (it.barber, it.start)) == (barber, now)
    }
  })
}
