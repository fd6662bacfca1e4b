// What becomes of late appointments that take anyone, on generated diaries.
import ./card { Card, Order }
import ./diary_days { day_that_falls_behind, through_a_day, turns_in }
import ./diary_model { play }

test "whoever leaves their barber is sooner for it, and no appointment or break is later" (
  seed: u32,
) {
  through_a_day(day_that_falls_behind(seed), (shop, now) => {
    staying = shop.cards.map(card => Card {
      ..card,
      order: Order { ..card.order, wanted: card.order.wanted else card.penciled },
    })

    turns = turns_in(shop, now)
    for id, stayed in play(shop, staying, now) {
      expect turns[id].start < stayed.start or turns[id] == stayed
    }
  })
}
