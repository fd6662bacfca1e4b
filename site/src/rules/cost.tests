import ./fixtures { al, bo, haircut, join, small_shop, trim }

test "seating someone out of turn names whom it delays, and by how much" {
  var shop = small_shop()
  first = join(edit shop, haircut, wanted: al)
  join(edit shop, haircut, wanted: bo)
  last = join(edit shop, trim)
  var after = copy shop
  after.seat(last, al, 0)
  expect cost_of(shop, after, 0).delayed == [Delay { id: first, minutes: 10 }]
}
