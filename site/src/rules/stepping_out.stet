// When a customer should be back, and holding their place while they're out.
import ./forecast { forecast, slot_of }
import ./planner { Minute, Slot }
import ./shop { Shop, has_gone_to }

part promises/stepping_out
part proofs/stepping_out

// When to be back for a slot. It's rounded down to five minutes, which is easier to remember.
pub fn time_to_be_back(slot: Slot, now: Minute) -> Minute {
  claim if slot.start >= now { now <= result <= slot.start and result > slot.start - 5 }

  max(now, slot.start - slot.start.floor_mod(5))
}

// Lets a customer step out. It isn't the quote's fault if they choose to stay out beyond both it
// and their turn, so then they get a new one.
pub fn hold_place(edit shop: Shop, id: Int, back_by: Minute, now: Minute) {
  // Someone who's waiting, and will be back for their turn, changes in nothing but their stage.
  claim every place, card in (old shop).cards {
    if card.id == id
        and card.stage is :waiting
        and slot_of(forecast(old shop, now), id) is some(slot)
        and now <= back_by <= slot.start {
      succeeds and has_gone_to(:stepped_out(back_by), old shop, shop, place)
    }
  }

  is_back_for_turn = slot_of(forecast(shop, now), id) is some(slot) and back_by <= slot.start
  is_back_for_quote = shop.card(id)?.quoted is some(start) and back_by <= start
  shop.step_out(id, back_by, now)
  if not is_back_for_turn and not is_back_for_quote { shop.set_quote(id, none) }
}
