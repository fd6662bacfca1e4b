// Seating a customer, and starting a break. The page calls these, and not Shop's own methods.
import ./chair { chair_of }
import ./early { with_early_start }
import ./forecast { forecast }
import ./late { settle }
import ./planner { Minute }
import ./shop { Shop, has_begun }
import ./suggestions {
  can_sit_down, follow_suggestion, has_sat_down, seat_as_suggested, spares_the_others,
  suggested_barber,
}

part promises/seating
part proofs/seating
part proofs/breaks

// Seats a customer with any barber who can serve them. If that barber's chair suggests them, it's
// done in the way that makes nobody later.
pub fn seat(edit shop: Shop, id: Int, barber: Int, now: Minute) {
  claim succeeds == can_sit_down(old shop, id, barber)
  claim if succeeds {
    has_sat_down(old shop, shop, id, barber, now)
  } else {
    identical(shop, old shop)
  }

  claim if succeeds { spares_the_others(old shop, shop, id, barber, now) }

  // An early start is the very move that was tried before it was suggested.
  claim if chair_of(old shop, barber, forecast(old shop, now), now) is :early(card, _)
      and card.id == id {
    succeeds and identical(shop, with_early_start(old shop, id, barber, now))
  }

  if is_suggested(shop, id, barber, now) {
    seat_as_suggested(edit shop, id, barber, now)
  } else {
    shop.seat(id, barber, now)
  }
}

fn is_suggested(shop: Shop, id: Int, barber: Int, now: Minute) -> Bool {
  claim every card in shop.cards {
    if card.id == id {
      if result {
        card.stage is :waiting and shop.is_chair_free(barber, now)
      } else {
        suggested_barber(shop, card, forecast(shop, now), now) != barber
      }
    }
  }

  claim if chair_of(shop, barber, forecast(shop, now), now) is :early(card, _) and card.id == id {
    result
  }

  slots = forecast(shop, now)
  proof no_two_start_together(settle(shop, now).shop, slots, now)
  chair_of(shop, barber, slots, now).suggests(id)
}

// Starts the break that a chair suggests, so that no slot changes.
pub fn start_break(edit shop: Shop, id: Int, now: Minute) {
  claim every rest in (old shop).breaks {
    was = settle(old shop, now)
    if rest.id == id and not rest.has_started and (old shop).is_chair_free(rest.barber, now) {
      succeeds
        and ((every slot in was.slots { forecast(shop, now).has(slot) })
          or has_begun(was.shop, shop, id, rest.barber, now))
    }
  }

  follow_suggestion(edit shop, none, now, it => it.start_break(id, now))
}
