// Agrees on the time until which a customer's place is held.
import time { TimeOfDay }
import ../desk
import ../prompts
import ../rules/card { Card }
import ../rules/cost { cost_of }
import ../rules/forecast { forecast, slot_of }
import ../rules/planner { Minute }
import ../rules/stepping_out { hold_place, time_to_be_back }
import ../wording { barber_name, clock, coming, cost_to_others, time_of_day }

// For someone whose turn is now, or who has none, the time starts out this many minutes away.
const short_errand = 10

fn first_offer(card: Card) -> Minute {
  if card.stage is :stepped_out(back_by) and back_by > desk.now { return back_by }
  slot = slot_of(desk.slots, card.id) else return desk.now + short_errand
  if slot.start == desk.now { return desk.now + short_errand }
  rounded = time_to_be_back(slot, desk.now)
  if rounded > desk.now { rounded } else { slot.start }
}

pub view StepOutForm(card: Card) {
  var entered: TimeOfDay? = time_of_day(first_offer(card))
  var is_left_alone = true
  var seen = card.stage

  live back_by = @entered.map(it => coming(it, desk.now))

  // Another window can agree on a time meanwhile, or have them back in. A field that's been left
  // alone follows that, so that saving doesn't bring back the old time. The order and Hours forms
  // tell that by comparing with what's saved, but this one needs a flag. Its time may start out as
  // an offer, which isn't saved, and one that's typed or picked has been said to the customer, so
  // it's kept even if it matches the one that was agreed.
  task follow_card {
    restart on card.stage

    if @is_left_alone and card.stage != @seen {
      @entered =
        time_of_day(if card.stage is :stepped_out(agreed) { agreed } else { first_offer(card) })
    }

    @seen = card.stage
  }

  fn pick(minutes: Int) {
    @entered = time_of_day(desk.now + minutes)
    @is_left_alone = false
  }

  fn save() {
    until = @back_by else return
    if desk.change(it => hold_place(edit it, card.id, until, desk.now)) { prompts.close() }
  }

  <form on.submit={save()}>
    <h2 id="prompt-title">"{card.order.name} is stepping out"</h2>
    <label>
      "Back by"
      <input
        type="time"
        required
        autofocus
        value={edit @entered}
        on.input={@is_left_alone = false}
      />
    </label>
    <div class="row">
      for minutes in [10, 20, 30, 45] {
        <button type="button" class="small" on.click={pick(minutes)}>"In {minutes} min"</button>
      }
    </div>
    <p class="outcome" role="status">
      if @back_by is some(until) { {outcome(card, until)} } else { "Enter a time." }
    </p>
    <footer>
      <button type="button" on.click={prompts.close()}>"Cancel"</button>
      <button class="primary">"Hold their place"</button>
    </footer>
  </form>
}

fn outcome(card: Card, back_by: Minute) -> Text {
  after = match desk.preview(it => hold_place(edit it, card.id, back_by, desk.now)) {
    :allowed(shop) => shop
    :refused(refusal) => return refusal.reason
  }

  place = if card.has_lost_place(desk.now) {
    "A new place at the end of the line"
  } else {
    "Their place"
  }

  var words = "{place} is held until {clock(back_by)}."
  if slot_of(forecast(after, desk.now), card.id) is some(slot) {
    words.add(" They'd sit down at {clock(slot.start)} with {barber_name(after, slot.barber)}.")
  }

  words + cost_to_others(after, cost_of(desk.shop, after, desk.now), card.id)
}
