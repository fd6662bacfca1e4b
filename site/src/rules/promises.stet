part of advice

// What the board's advice promises. Each function follows the advice on a copy of the shop, as the
// page would, and is proved to find the promise kept. The page never calls them.
import ./intake { take_order }

// A walk-in gets the barber and the time that they were quoted, and nobody else's slot changes.
// They're only turned away if there was no quote.
pub fn newcomer_gets_quote(shop: Shop, order: Order, now: Minute) -> ProofOnly<Bool> {
  require order.appointment is none
  claim succeeds and result

  slots = forecast(shop, now)
  quoted = quote(shop, order.service, order.wanted, slots, now)
  var after = copy shop
  id = take_order(edit after, none, order, now) catch _ { return proof_only(quoted is none) }
  slot = Slot { ..(quoted else return proof_only(false)), job: :cut(id) }
  again = forecast(after, now)
  proof newcomer_goes_last(shop, after, order, now, slots, slot, again)
  proof_only(again == slots + [slot])
}

// The page notes the quotes after every move, which changes no slot.
pub fn noting_quotes_changes_no_slot(shop: Shop, now: Minute) -> ProofOnly<Bool> {
  claim succeeds and result

  slots = forecast(shop, now)
  var after = copy shop
  record_quotes(edit after, now)
  again = forecast(after, now)
  proof quotes_are_ignored(shop, after, now, slots, again)
  proof_only(again == slots)
}
