// What becomes of late appointments that take anyone, on generated diaries.
import ./diary_days { day_that_falls_behind, through_a_day, turns_in }
import ./diary_model { play, stay }

test "whoever leaves their barber is sooner for it, and no appointment or break is later" (
  seed: u32,
) {
  through_a_day(day_that_falls_behind(seed), (shop, now) => {
    turns = turns_in(shop, now)
    for id, stayed in stay(shop, shop.cards, now).turns {
      expect turns[id].start < stayed.start or turns[id] == stayed
    }
  })
}

test "those who are late move as they do in the model" (seed: u32) {
  through_a_day(day_that_falls_behind(seed), (shop, now) => {
    expect turns_in(shop, now) == play(shop, shop.cards, now).turns
  })
}
