import ./fixtures { al, small_shop }
import ./forecast { forecast }

test "a break is due from its minute, and not before" {
  var shop = small_shop()
  id = shop.plan_break(al, 10, 15, 0)
  chairs = [9, 10, 11].map(now => chair_of(shop, al, forecast(shop, now), now))
  expect chairs == [:free(10), :break_due(id), :break_due(id)]
}

test "an empty chair is free from its barber's start until their finish" {
  var shop = small_shop()
  shop.set_own_hours(al, 10, 20, 0)
  chairs = [9, 10, 19, 20].map(now => chair_of(shop, al, forecast(shop, now), now))
  expect chairs == [:starts(10), :free(none), :free(none), :finished(20)]
}
