import ./days { LongDay, through_a_day }

test "stepping out until the time to be back changes nobody's slot" (steps: LongDay) {
  through_a_day(steps, (shop, now) => {
    slots = forecast(shop, now)
    for card in shop.cards.filter(it => it.stage is :waiting) {
      var after = copy shop
      after.step_out(card.id, time_to_be_back(slot_of(slots, card.id) else continue, now), now)
      expect forecast(after, now) == slots
    }
  })
}
