import json
import ./fixtures { al, bo, small_shop }
import ./shop { Refusal, Shop }

fn workdays(shop: Shop, now: Minute) -> List<(Minute?, Minute?)> {
  [al, bo].map(barber => shop.team.workday(barber, now)).map(it => (it.start, it.finish))
}

test "the shop's hours are every barber's, on that day of each week" {
  var shop = small_shop()
  shop.set_shop_hours(1, 540, 1080)
  expect workdays(shop, each(1439, 2880)) == [(none, none), (none, none)]
  expect workdays(shop, each(1440, 2879)) == [(1980, 2520), (1980, 2520)]
  expect workdays(shop, 8 * 1440) == [(12060, 12600), (12060, 12600)]
}

test "a barber's own hours replace the shop's until midnight, even with a blank" {
  var shop = small_shop()
  shop.set_shop_hours(0, 540, 1080)
  shop.set_own_hours(al, 480, none, 600)
  expect workdays(shop, 1439) == [(480, none), (540, 1080)]
  expect workdays(shop, 1440) == [(none, none), (none, none)]
  expect workdays(shop, 7 * 1440) == [(10620, 11160), (10620, 11160)]
}

test "a barber who's given the shop's hours follows them again" {
  var shop = small_shop()
  shop.set_own_hours(al, 480, none, 0)
  shop.set_own_hours(al, none, none, 0)
  shop.set_shop_hours(0, 540, 1080)
  expect workdays(shop, 0) == [(540, 1080), (540, 1080)]
}

test "a finish has to be later than its start" {
  var shop = small_shop()
  finish = each(ClockTime(539), 540)
  expect shop.set_shop_hours(0, 540, finish) fails Refusal.finish_too_soon
  expect shop.set_own_hours(al, 540, finish, 0) fails Refusal.finish_too_soon
  expect shop == small_shop()
}

test "a shop that was saved before there were hours has none" {
  saved = """
    \{"team":\{"barbers":[\{"id":1,"name":"Al","offers":[]},\{"id":2,"name":"Bo","offers":[]}],
    "services":[]},"breaks":[],"next_id":3,"cards":[]}
    """
  expect workdays(json.decode<Shop>(saved), each(0..7) * 1440) == [(none, none), (none, none)]
}
