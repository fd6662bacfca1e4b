// The page's state. Every view reads the shop from here, and changes it through `change`.
import widgets/toasts
import ./rules/advice { record_quotes }
import ./rules/forecast { forecast }
import ./rules/planner { Minute }
import ./rules/sample
import ./rules/shop { Refusal, Shop }

var saturday = sample.saturday()

pub live shop: Shop = @saturday.shop
pub live now: Minute = @saturday.now
pub live slots = forecast(@shop, @now)

pub type Outcome = allowed(Shop) | refused(Refusal)

// What a move would do, without making it.
pub fn preview(make_move: fn(edit Shop) fails Refusal) -> Outcome {
  var changed = copy @shop
  make_move(edit changed) catch refusal { return :refused(refusal) }
  record_quotes(edit changed, @now)
  :allowed(changed)
}

// Makes a move, or tells the person why it can't be made. Returns whether it was.
pub fn change(make_move: fn(edit Shop) fails Refusal) -> ignorable Bool {
  match preview(make_move) {
    :allowed(changed) => {
      @saturday.shop = changed
      true
    }
    :refused(refusal) => {
      refuse(refusal)
      false
    }
  }
}

pub fn refuse(refusal: Refusal) { toasts.show(refusal.reason, kind: :warning) }

pub fn skip_ahead(minutes: Int) { @saturday.now += minutes }

pub fn seat(id: Int, barber: Int) -> ignorable Bool { change(it => it.seat(id, barber, @now)) }

pub fn finish(id: Int) { change(it => it.finish(id, @now)) }
