import ./fixtures { al, haircut, join, small_shop }

fn booking(at: Minute) -> Order {
  Order { name: "Kim", service: haircut, wanted: al, appointment: at }
}

test "an appointment fits just before or just after another, and nowhere between" {
  var shop = small_shop()
  other = join(edit shop, haircut, wanted: al, booked: 60)
  clashes = [30, 31, 60, 89, 90].map(at => try_order(shop, none, booking(at), 0).clash)
  expect clashes == [none, :holds_up(other), :not_free_until(90), :not_free_until(90), none]
  expect take_order(edit shop, none, booking(89), 0) fails Refusal.double_booked
  expect shop.cards.size == 1
}

test "an appointment can be moved a little later without clashing with itself" {
  var shop = small_shop()
  id = take_order(edit shop, none, booking(60), 0)
  take_order(edit shop, id, booking(70), 0)
  expect shop.cards.map(card => card.order.appointment) == [70]
}

test "an appointment that's running late can still be renamed" {
  var shop = small_shop()
  id = take_order(edit shop, none, booking(10), 0)
  shop.seat(join(edit shop, haircut), al, 0)
  take_order(edit shop, id, Order { ..booking(10), name: "Kimberly" }, 0)
  expect shop.cards[0].order.name == "Kimberly"
}
