import ./cost { cost_of }
import ./fixtures { al, bo, haircut, join, small_shop, trim }
import ./shop { Shop }

fn kept(before: Shop, after: Shop) -> List<(Int, Minute)> {
  cost_of(before, after, 0).kept.map(last => (last.barber, last.end))
}

test "a barber is kept later by a cut that ends past their finish, and not by a break" {
  var shop = small_shop()
  shop.set_shop_hours(0, none, 30)
  var after = copy shop
  join(edit after, haircut, wanted: al)
  after.plan_break(al, 60, 15, 0)
  expect kept(shop, after) == []
  join(edit after, trim)
  for _ in 0..2 { join(edit after, haircut, wanted: bo) }
  expect kept(shop, after) == [(al, 40), (bo, 60)]
}

test "a barber who's staying late already is only kept later if their last cut ends further over" {
  var shop = small_shop()
  shop.set_shop_hours(0, none, 30)
  join(edit shop, trim, booked: 90)
  var after = copy shop
  join(edit after, trim, booked: 40)
  expect kept(shop, after) == []
  after.set_own_hours(al, none, 29, 0)
  expect kept(shop, after) == [(al, 100)] and kept(after, shop) == []
}
