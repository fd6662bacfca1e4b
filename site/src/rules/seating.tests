import ./cost { cost_of }
import ./days { Step, through_a_day }

test "following a suggestion delays nobody" (steps: List<Step>) {
  through_a_day(steps, (shop, now) => {
    slots = forecast(shop, now)
    for card in shop.cards {
      var after = copy shop
      seat(edit after, card.id, suggested_barber(shop, card, slots, now) else continue, now)
      expect cost_of(shop, after, now).delayed == []
    }
  })
}
