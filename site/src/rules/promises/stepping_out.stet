part of stepping_out

// What the time to be back promises. This steps someone out on a copy of the shop, as the page
// would, and is proved to find the promise kept. The page never calls it.
import ../late { settle }

// Stepping out until the time to be back changes nobody's slot, and that includes their own. Their
// quote stands too, however far behind it the shop is.
pub fn time_to_be_back_keeps_the_slot(shop: Shop, place: Size, now: Minute) -> ProofOnly<Bool> {
  require place < shop.cards.size and shop.cards[place].stage is :waiting
  claim succeeds and result

  card = shop.cards[place]
  slots = forecast(shop, now)
  slot = slot_of(slots, card.id) else return proof_only(true)
  back_by = time_to_be_back(slot, now)
  var after = copy shop
  hold_place(edit after, card.id, back_by, now)
  prove has_gone_to(:stepped_out(back_by), shop, after, place)
  again = forecast(after, now)
  proof stepping_out_keeps_slots(
    shop,
    after,
    place,
    back_by,
    now,
    settle(shop, now),
    slot,
    settle(after, now),
  )
  proof_only(again == slots and after.cards[place].quoted == card.quoted)
}
