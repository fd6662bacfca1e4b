import ./cost { cost_of }
import ./days { Step, through_a_day }
import ./fixtures { al, haircut, join, small_shop, trim }
import ./stepping_out { hold_place }

test "the menu quotes what's offered, even with no time for it, and leaves out what isn't" {
  var shop = small_shop()
  shop.set_shop_hours(0, none, 20)
  expect menu_quotes(shop, [], 0).map(it => (it.id, it.slot?.start)) == [(haircut, none), (trim, 0)]
  shop.set_in(al, false)
  expect menu_quotes(shop, [], 0).map(it => it.id) == [haircut]
}

test "a quote stands until the customer asks for something else" {
  var shop = small_shop()
  join(edit shop, haircut, wanted: al)
  id = join(edit shop, haircut, wanted: al)
  record_quotes(edit shop, 0)
  record_quotes(edit shop, 5)
  expect shop.cards[1].quoted == 30
  shop.amend(id, Order { name: "Pat", service: haircut }, 5)
  record_quotes(edit shop, 5)
  expect shop.cards[1].quoted == 5
  hold_place(edit shop, id, 45, 5)
  record_quotes(edit shop, 5)
  expect shop.cards[1].quoted == 45
}

test "a newcomer gets the time that they were quoted, and costs nobody anything" (
  steps: List<Step>,
) {
  wanted = each(none, some(al))
  through_a_day(steps, (shop, now) => {
    quoted = quote(shop, haircut, wanted, forecast(shop, now), now)
    var after = copy shop
    id = take_order(
      edit after,
      none,
      Order { name: "Pat", service: haircut, wanted },
      now,
    ) catch _ {
      expect quoted is none and shop.team.workday(al, now).finish is not none
      return
    }

    expect quoted?.start == slot_of(forecast(after, now), id)?.start
    expect cost_of(shop, after, now).is_nothing()
  })
}
