import ./fixtures { al, haircut, join, small_shop, trim }

fn suggestions(shop: Shop, now: Minute) -> List<Int?> {
  shop.cards.map(card => suggested_barber(shop, card, forecast(shop, now), now))
}

test "a later trim is suggested first only while it fits before the haircut that's ahead" {
  var shop = small_shop()
  shop.step_out(join(edit shop, haircut, wanted: al), 15, 0)
  join(edit shop, trim)
  expect suggestions(shop, 5) == [none, al]
  expect passed_by(shop, shop.cards[1], forecast(shop, 5)) == [shop.cards[0]]
  expect suggestions(shop, 6) == [none, none]
}

test "nobody who's out of the shop is suggested" {
  var shop = small_shop()
  shop.step_out(join(edit shop, haircut), 0, 0)
  join(edit shop, haircut, booked: 0)
  expect suggestions(shop, 0) == [none, none]
}
