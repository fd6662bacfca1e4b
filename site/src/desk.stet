// The page's state. Every view reads the shop from here, and changes it through `change`.
import widgets/toasts
import ./rules/advice { record_quotes }
import ./rules/forecast { forecast }
import ./rules/planner { Minute }
import ./rules/sample
import ./rules/shop { Refusal, Shop }

var saturday = sample.saturday()

pub live shop: Shop = @saturday.shop
pub live now: Minute = @saturday.now
pub live slots = forecast(@shop, @now)

// Makes a move, or tells the person why it can't be made. Returns whether it was.
pub fn change(make_move: fn(edit Shop) fails Refusal) -> ignorable Bool {
  var changed = copy @shop
  make_move(edit changed) catch refusal {
    toasts.show(refusal.reason, kind: :warning)
    return false
  }

  record_quotes(edit changed, @now)
  @saturday.shop = changed
  true
}

pub fn skip_ahead(minutes: Int) { @saturday.now += minutes }

pub fn seat(id: Int, barber: Int) -> ignorable Bool { change(it => it.seat(id, barber, @now)) }

pub fn finish(id: Int) { change(it => it.finish(id, @now)) }
