import ./sample { saturday }

test "by following the suggestions, the shop serves everyone, and no two cuts share a chair" {
  var sample = saturday()
  while not is_over(sample) {
    play_minute(edit sample)
    expect sample.now < 20 * 60
  }

  expect sample.shop.cards.size > 40
  var busy = Set<(Int, Minute)>()
  for card in sample.shop.cards {
    :done(barber, since, until) = card.stage else panic("{card.order.name} wasn't served")
    expect card.order.wanted is none or card.order.wanted == barber
    for minute in since..until {
      expect not busy.has((barber, minute))
      busy.add((barber, minute))
    }
  }
}

test "the sample's appointments take an early start when it's suggested" {
  var sample = saturday()
  id = sample.shop.add(Order { name: "Pat", service: 1, wanted: 2, appointment: 17 * 60 }, 0)
  sample.shop.wait(id, sample.now)
  while not is_over(sample) { play_minute(edit sample) }
  expect sample.shop.card(id)?.stage is some(:done(2, since, _)) and since < 17 * 60
}

test "the sample's customers are turned away once there's no time for them" {
  var sample = saturday()
  sample.shop.set_shop_hours(0, none, 13 * 60)
  while not is_over(sample) { play_minute(edit sample) }
  expect sample.shop.cards.any(card => card.added > 12 * 60)
  expect sample.shop.cards.all(card => card.added <= 12 * 60 + 52)
}

test "the sample's hours change none of its times, all day" {
  var sample = saturday(), open_ended = saturday()
  open_ended.shop.set_shop_hours(0, none, none)
  expect sample.shop != open_ended.shop
  while not is_over(sample) {
    expect forecast(sample.shop, sample.now) == forecast(open_ended.shop, sample.now)
    play_minute(edit sample)
    play_minute(edit open_ended)
  }
}
