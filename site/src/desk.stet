// The page's state. Every view reads the shop from here, and changes it through `change`.
import locale
import storage
import extra/undo
import widgets/toasts
import ./rules/chair { Chair, chair_of }
import ./rules/forecast { forecast }
import ./rules/planner { Minute }
import ./rules/playback
import ./rules/quotes { record_quotes }
import ./rules/sample { Sample }
import ./rules/seating
import ./rules/shop { Refusal, Shop }
import ./rules/team { Team }

const undo_steps = 100

// Undo starts over when another window changes the board that this one shows, since it would erase
// that.
var history = undo.History<Snapshot>.new(undo_steps)

live saturday =
  storage.slot("sample", sample.saturday(), on.outside_change: if @is_sample { @history.clear() })

live own_shop = storage.slot(
  "shop",
  Shop(Team { services: sample.usual_services() }),
  on.outside_change: if not @is_sample { @history.clear() },
)

// Nothing is saved here until the shop is first opened, and until then every window has the sample.
live shows_sample = storage.slot("shows-sample", true, on.outside_change: @history.clear())

// After that, a look at the sample is this window's alone, and ends when it's reloaded.
var is_looking_at_sample = false
var real_time = read_clock()
pub var is_playing = false

pub live is_sample: Bool = @shows_sample.found is none or @is_looking_at_sample
pub live is_unreadable = not @is_sample and @own_shop.is_unreadable
pub live shop: Shop = if @is_sample { @saturday.value.shop } else { @own_shop.value }
pub live now: Minute = if @is_sample { @saturday.value.now } else { @real_time }
pub live slots = forecast(@shop, @now)

// By barber. They're shared, since it takes forecasts to find who can start early.
pub live chairs: Map<Int, Chair> =
  Map.of(@shop.team.barbers, barber => (barber.id, chair_of(@shop, barber.id, @slots, @now)))

pub live can_undo = @history.can_undo()
pub live can_redo = @history.can_redo()

fn read_clock() -> Minute {
  moment = Clock.now()
  (moment + (locale.utc_offset(moment) else 0s)).ms().floor_div(60_000)
}

// It looks every second, so that a device that has slept shows the right waits as soon as it wakes.
task follow_clock {
  run while not @is_sample

  loop {
    @real_time = read_clock()
    await sleep(1s)
  }
}

pub fn show_sample(is_wanted: Bool) {
  @is_playing = false
  @history.clear()
  @is_looking_at_sample = is_wanted
  if @shows_sample.found is none { @shows_sample.set(false) }
}

// Undo takes the sample's clock back too, but not the real one.
data Snapshot { shop: Shop, now: Minute }

fn snapshot() -> Snapshot { Snapshot { shop: @shop, now: @now } }

fn store(next: Snapshot) {
  if @is_sample {
    @saturday.set(Sample { shop: next.shop, now: next.now })
  } else {
    @own_shop.set(next.shop)
  }
}

// A window that's been asleep may have missed another's changes.
fn catch_up() {
  @saturday.read_again()
  @own_shop.read_again()
}

fn commit(next: Snapshot) {
  if next == snapshot() { return }
  @history.record(snapshot())
  store(next)
}

pub fn undo_last() {
  @is_playing = false
  catch_up()
  var state = snapshot()
  if @history.undo(edit state) { store(state) }
}

pub fn redo_last() {
  @is_playing = false
  catch_up()
  var state = snapshot()
  if @history.redo(edit state) { store(state) }
}

pub type Outcome = allowed(Shop) | refused(Refusal)

// What a move would do, without making it. The forms try their moves here. New
// quotes aren't noted, since that takes a forecast and changes no slot.
pub fn preview(make_move: fn(edit Shop) fails Refusal) -> Outcome {
  var changed = copy @shop
  make_move(edit changed) catch refusal { return :refused(refusal) }
  :allowed(changed)
}

// Makes a move, or tells the person why it can't be made. Returns whether it was.
pub fn change(make_move: fn(edit Shop) fails Refusal) -> ignorable Bool {
  seen = copy @shop
  catch_up()
  if @shop != seen {
    toasts.show("The board had changed in another window. Please look again.", kind: :warning)
    return false
  }

  outcome = preview(it => {
    make_move(edit it)
    record_quotes(edit it, @now)
  })

  match outcome {
    :allowed(changed) => commit(Snapshot { shop: changed, now: @now })
    :refused(refusal) => refuse(refusal)
  }

  outcome is :allowed(_)
}

pub fn refuse(refusal: Refusal) { toasts.show(refusal.reason, kind: :warning) }

// The barber whose chair suggests this customer.
pub fn suggestion_for(id: Int) -> Int? {
  for barber, chair in @chairs {
    if chair.suggests(id) { return barber }
  }

  none
}

pub fn seat(id: Int, barber: Int) -> ignorable Bool {
  change(it => seating.seat(edit it, id, barber, @now))
}

pub fn finish(id: Int) { change(it => it.finish(id, @now)) }

pub fn skip_ahead(minutes: Int) {
  catch_up()
  commit(Snapshot { shop: @shop, now: @now + minutes })
}

pub fn restart_sample() {
  @is_playing = false
  fresh = sample.saturday()
  commit(Snapshot { shop: fresh.shop, now: fresh.now })
}

// One Undo takes back all that was played.
pub fn toggle_playing() {
  @is_playing = not @is_playing
  if @is_playing { @history.record(snapshot()) }
}

pub fn play_minute() {
  var next = copy @saturday.value
  playback.play_minute(edit next) catch _ { panic("the sample only makes moves that are allowed") }
  @saturday.set(next)
  if playback.is_over(next) { @is_playing = false }
}
