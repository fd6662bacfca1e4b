// What the order form says about an order, while it's being chosen and once it's been taken.
import widgets/toasts
import ../desk
import ../rules/card { Order }
import ../rules/cost { cost_of, later_breaks }
import ../rules/forecast { forecast, slot_of }
import ../rules/intake { Trial, try_order }
import ../rules/stepping_out { time_to_be_back }
import ../wording { barber_name, clock, cost_to_others, length, no_time, tint, wait }

fn trial_of(order: Order, editing: Int?) -> Trial? {
  try_order(desk.shop, editing, order, desk.now) catch _ { none }
}

pub view BarberOption(draft: Order, editing: Int?, has_time: Bool, is_chosen: Bool, on.choose) {
  live name = draft.wanted.map(id => barber_name(desk.shop, id)) else "Anyone"
  live is_offered = not desk.shop.team.choices(draft.service, draft.wanted).is_empty()

  <label class="option tint-{tint(desk.shop, draft.wanted)}">
    <input
      type="radio"
      name="barber"
      aria-label={@name}
      checked={is_chosen}
      disabled={not @is_offered}
      on.change={on.choose()}
    />
    <b class="words">{@name}</b>
    " "
    if not @is_offered {
      <small>"Not offered"</small>
    } else if has_time and trial_of(draft, editing) is some(trial) and trial.slot is some(slot) {
      if draft.appointment is none and trial.clash is not none {
        <b class="bad-news">{no_time}</b>
      } else if draft.appointment is none {
        <small>"{clock(slot.start)}"</small>
        " "
        <b class="quote">{wait(slot.start - desk.now)}</b>
      } else if trial.clash is not none {
        <b class="bad-news">"Doesn't fit"</b>
      } else if slot.start != draft.appointment {
        // A late booking can be saved, but that doesn't mean that there's room for it.
        <b class="bad-news">"Running late"</b>
      } else if desk.shop.team.overtime(slot, desk.now) > 0 {
        <b class="bad-news">"After hours"</b>
      } else {
        <b class="good-news">"Fits"</b>
      }
    }
  </label>
}

fn customer_name(trial: Trial, id: Int) -> Text { trial.shop.card(id)?.order.name else "someone" }

pub fn outcome(order: Order, editing: Int?) -> Text {
  trial = try_order(desk.shop, editing, order, desk.now) catch refusal { return refusal.reason }
  slot = trial.slot else return "They've lost their place, and get a time when they come in."
  barber = barber_name(desk.shop, slot.barber)
  match trial.clash {
    some(:not_free_until(at)) => return "{barber} isn't free for that until {clock(at)}."
    some(:holds_up(id)) => return "That would run into {customer_name(trial, id)}'s appointment."
    some(:past_finish(finish)) =>
      return "That would end at {clock(slot.end)}, and {barber} finishes at {clock(finish)}."
    some(:keeps_later(last)) => {
      who = if last.job is :cut(id) { customer_name(trial, id) } else { "someone" }
      kept = barber_name(desk.shop, last.barber)
      return "That doesn't fit, since {who} would keep {kept} until {clock(last.end)}."
    }
    none => {}
  }

  var words = "They'd sit down at {clock(slot.start)} with {barber}."
  anyone = trial_of(Order { ..order, wanted: none }, editing)?.slot
  if anyone is some(sooner) and sooner.start < slot.start {
    words.add(" Taking anyone would be {length(slot.start - sooner.start)} sooner.")
  }

  for rest in later_breaks(desk.slots, forecast(trial.shop, desk.now)) {
    name = barber_name(desk.shop, rest.barber)
    words.add(" Moves {name}'s break from {clock(rest.from)} to {clock(rest.to)}.")
  }

  words + cost_to_others(trial.shop, cost_of(desk.shop, trial.shop, desk.now), trial.id)
}

// Gives the words to say to whoever has just been added.
pub fn announce_newcomer() {
  card = desk.shop.cards.last() else return
  slot = slot_of(desk.slots, card.id) else return
  (name, barber) = (card.order.name, barber_name(desk.shop, slot.barber))
  words = if card.order.appointment is some(at) {
    "{name} is booked for {clock(at)}."
  } else if slot.start == desk.now {
    "{name} can sit down now with {barber}."
  } else {
    "{name}: about {length(slot.start - desk.now)}. Be back by {clock(time_to_be_back(slot, desk.now))}."
  }

  toasts.show(words, kind: :success)
}
