import ./forecast { forecast, slot_of }

test "the sample's forecast is the one that was worked out by hand" {
  sample = saturday()
  slots = forecast(sample.shop, sample.now)
  planned = sample.shop.cards.filter_map(card => {
    slot_of(slots, card.id).map(slot => (card.order.name, slot.barber, slot.start))
  })

  expect planned == [
    ("Mr. Okafor", marco, at(11, 30)),
    ("Felix", yusuf, at(11, 45)),
    ("Andre", marco, at(10, 40)),
    ("Luis", dee, at(10, 40)),
    ("Tom", yusuf, at(10, 55)),
    ("Ben", marco, at(10, 54)),
    ("Jay", dee, at(10, 45)),
    ("Omar", marco, at(12, 0)),
    ("Sam", yusuf, at(10, 40)),
    ("Theo", dee, at(11, 15)),
  ]
}
