import ./days { LongDay, through_a_day }
import ./fixtures { al, bo, haircut, join, small_shop, trim }

test "accepting anyone is offered only when it's sooner" {
  var shop = small_shop()
  for _ in 0..2 { join(edit shop, haircut, wanted: al) }
  join(edit shop, trim, wanted: al)
  slots = forecast(shop, 0)
  offers = shop.cards.map(card => sooner_with_anyone(shop, card, slots, 0))
  expect offers.map(offer => offer.map(it => (it.barber, it.start))) == [none, (bo, 0), none]
}

test "accepting anyone saves just what was offered" (steps: LongDay) {
  set_time_limit(480s)
  through_a_day(steps, (shop, now) => {
    slots = forecast(shop, now)
    for card in shop.cards.filter(it => it.is_pending()) {
      var after = copy shop
      take_anyone(edit after, card, now)
      (own, offer) = (slot_of(slots, card.id), sooner_with_anyone(shop, card, slots, now))
      taken = slot_of(forecast(after, now), card.id)

      // A walk-in who takes anyone waits longer, if that runs less far past a finish.
      if offer is none and own is some(was) and taken is some(slot) and slot.start > was.start {
        expect card.order.appointment is none
        expect shop.team.overtime(slot, now) < shop.team.overtime(was, now)
      } else {
        expect taken?.start == (offer else own)?.start
      }
    }
  })
}
