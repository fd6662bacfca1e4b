// The page's state. Every view reads the shop from here, and changes it through `change`.
import storage
import extra/undo
import widgets/toasts
import ./rules/advice { record_quotes }
import ./rules/forecast { forecast }
import ./rules/planner { Minute }
import ./rules/sample { Sample }
import ./rules/shop { Refusal, Shop }

const undo_steps = 100

// Undo starts over when another window makes a change, since it would erase that.
var history = undo.History<Snapshot>.new(undo_steps)
live saturday = storage.slot("sample", sample.saturday(), on.outside_change: @history.clear())

pub live shop: Shop = @saturday.value.shop
pub live now: Minute = @saturday.value.now
pub live slots = forecast(@shop, @now)
pub live can_undo = @history.can_undo()
pub live can_redo = @history.can_redo()

data Snapshot { shop: Shop, now: Minute }

fn snapshot() -> Snapshot { Snapshot { shop: @shop, now: @now } }

fn store(next: Snapshot) { @saturday.set(Sample { shop: next.shop, now: next.now }) }

// A window that's been asleep may have missed another's changes.
fn catch_up() { @saturday.read_again() }

fn commit(next: Snapshot) {
  if next == snapshot() { return }
  @history.record(snapshot())
  store(next)
}

pub fn undo_last() {
  catch_up()
  var state = snapshot()
  if @history.undo(edit state) { store(state) }
}

pub fn redo_last() {
  catch_up()
  var state = snapshot()
  if @history.redo(edit state) { store(state) }
}

pub type Outcome = allowed(Shop) | refused(Refusal)

// What a move would do, without making it.
pub fn preview(make_move: fn(edit Shop) fails Refusal) -> Outcome {
  var changed = copy @shop
  make_move(edit changed) catch refusal { return :refused(refusal) }
  record_quotes(edit changed, @now)
  :allowed(changed)
}

// Makes a move, or tells the person why it can't be made. Returns whether it was.
pub fn change(make_move: fn(edit Shop) fails Refusal) -> ignorable Bool {
  seen = copy @shop
  catch_up()
  if @shop != seen {
    toasts.show("The board had changed in another window. Please look again.", kind: :warning)
    return false
  }

  outcome = preview(make_move)
  match outcome {
    :allowed(changed) => commit(Snapshot { shop: changed, now: @now })
    :refused(refusal) => refuse(refusal)
  }

  outcome is :allowed(_)
}

pub fn refuse(refusal: Refusal) { toasts.show(refusal.reason, kind: :warning) }

pub fn seat(id: Int, barber: Int) -> ignorable Bool { change(it => it.seat(id, barber, @now)) }

pub fn finish(id: Int) { change(it => it.finish(id, @now)) }

pub fn skip_ahead(minutes: Int) {
  catch_up()
  commit(Snapshot { shop: @shop, now: @now + minutes })
}

pub fn restart_sample() {
  fresh = sample.saturday()
  commit(Snapshot { shop: fresh.shop, now: fresh.now })
}
