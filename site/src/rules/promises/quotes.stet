part of quotes

// What a quote promises. Each function makes the move on a copy of the shop, as the page would, and
// is proved to find the promise kept. The page never calls them.
import ../intake { take_order, try_order }
import ../late { settle }
import ../overtime { keeps_nobody_later }

// A walk-in gets the barber and the time that they were quoted, and nobody else's slot changes.
// They're turned away just when there was no quote, and keep no barber later.
pub fn newcomer_gets_quote(shop: Shop, order: Order, now: Minute) -> ProofOnly<Bool> {
  require order.appointment is none
  claim succeeds and result

  slots = forecast(shop, now)
  quoted = quote(shop, order.service, order.wanted, slots, now)

  // This is where they'd be planned, whatever the hours.
  trial = try_order(shop, none, order, now) catch _ { return proof_only(quoted is none) }
  last =
    slot_at_the_end(shop, order.service, order.wanted, slots, now) else return proof_only(false)
  planned = Slot { ..last, job: :cut(trial.id) }
  (before, placed) = (settle(shop, now), settle(trial.shop, now))
  proof newcomer_goes_last(shop, trial.shop, order, now, before, planned, placed)

  // They go last, so every other slot stays.
  prove forecast(trial.shop, now) == slots + [planned]

  var after = copy shop
  id = take_order(edit after, none, order, now) catch _ { return proof_only(quoted is none) }
  slot = Slot { ..(quoted else return proof_only(false)), job: :cut(id) }
  again = forecast(after, now)
  proof_only(again == slots + [slot] and keeps_nobody_later(shop.team, slots, again, now))
}

// The page notes the quotes after every move, which changes no slot.
pub fn noting_quotes_changes_no_slot(shop: Shop, now: Minute) -> ProofOnly<Bool> {
  claim succeeds and result

  slots = forecast(shop, now)
  var after = copy shop
  record_quotes(edit after, now)
  again = forecast(after, now)
  proof quotes_are_ignored(shop, after, now, settle(shop, now), settle(after, now))
  proof_only(again == slots)
}
