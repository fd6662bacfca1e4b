// Adds a walk-in or an appointment, or edits one, with a quote beside each choice of barber.
import time { TimeOfDay }
import widgets/toasts
import ../desk
import ../prompts
import ../rules/advice { delays, time_to_be_back }
import ../rules/card { Order }
import ../rules/forecast { slot_of }
import ../rules/intake { Trial, take_order, try_order }
import ../wording { barber_name, clock, coming, delay_sentence, length, time_of_day, tint, wait }

// `start` has the fields' first values, and `editing` is the card's id unless it's a new one.
pub view OrderForm(start: Order, editing: Int?) {
  var name: Text = if editing is none { "" } else { start.name }
  var service = start.service
  var wanted = start.wanted
  var entered: TimeOfDay? = start.appointment.map(time_of_day)

  live is_booking = start.appointment is not none
  live appointment = @entered.map(time => {
    // A time that's left alone keeps its day, even if that has passed.
    if start.appointment is some(at) and time_of_day(at) == time {
      at
    } else {
      coming(time, desk.now)
    }
  })

  live draft = Order { ..start, service: @service, wanted: @wanted, appointment: @appointment }
  live has_time = not @is_booking or @entered is not none

  fn choose_service(id: Int) {
    @service = id
    if desk.shop.team.choices(id, @wanted).is_empty() { @wanted = none }
  }

  fn save() {
    valid = prompts.read_name(@name) else return
    order = Order { ..@draft, name: valid }
    if not @has_time or not desk.change(it => take_order(edit it, editing, order, desk.now)) {
      return
    }

    if editing is none { announce_newcomer() }
    prompts.close()
  }

  <form on.submit={save()}>
    <h2 id="prompt-title">
      if editing is not none {
        "Edit {start.name}'s card"
      } else if @is_booking {
        "Book an appointment"
      } else {
        "Add a walk-in"
      }
    </h2>
    <div class="fields">
      <label>
        "Name" <input required autofocus autocomplete="off" maxlength="30" value={edit @name}/>
      </label>
      if @is_booking {
        <label>"Time" <input type="time" required value={edit @entered}/></label>
      }
    </div>
    <fieldset class="choice-chips">
      <legend>"Service"</legend>
      for option in desk.shop.team.services {
        <label class="choice-chip">
          <input
            type="radio"
            name="service"
            checked={@service == option.id}
            on.change={choose_service(option.id)}
          />
          {option.name}
        </label>
      }
    </fieldset>
    <fieldset class="options">
      <legend>"Barber"</legend>
      for barber in barber_options() key barber {
        <BarberOption
          draft={Order { ..@draft, wanted: barber }}
          editing={editing}
          has_time={@has_time}
          is_chosen={@wanted == barber}
          on.choose={@wanted = barber}
        />
      }
    </fieldset>
    <p class="outcome" role="status">
      if @has_time { {outcome(@draft, editing)} } else { "Enter a time." }
    </p>
    <footer>
      <button type="button" on.click={prompts.close()}>"Cancel"</button>
      <button class="primary">
        if editing is none { "Add to the board" } else { "Save" }
      </button>
    </footer>
  </form>
}

// None stands for anyone.
fn barber_options() -> List<Int?> {
  var options: List<Int?> = [none]
  for barber in desk.shop.team.barbers {
    if barber.is_in { options.push(barber.id) }
  }

  options
}

fn trial_of(order: Order, editing: Int?) -> Trial? {
  try_order(desk.shop, editing, order, desk.now) catch _ { none }
}

view BarberOption(draft: Order, editing: Int?, has_time: Bool, is_chosen: Bool, on.choose) {
  live name = draft.wanted.map(id => barber_name(desk.shop, id)) else "Anyone"
  live is_offered = not desk.shop.team.choices(draft.service, draft.wanted).is_empty()

  <label class="option tint-{tint(desk.shop, draft.wanted)}">
    <input
      type="radio"
      name="barber"
      aria-label={@name}
      checked={is_chosen}
      disabled={not @is_offered}
      on.change={on.choose()}
    />
    <b class="words">{@name}</b>
    " "
    if not @is_offered {
      <small>"Not offered"</small>
    } else if has_time and trial_of(draft, editing) is some(trial) and trial.slot is some(slot) {
      if draft.appointment is none {
        <small>"{clock(slot.start)}"</small>
        " "
        <b class="quote">{wait(slot.start - desk.now)}</b>
      } else if trial.clash is none {
        <b class="good-news">"Fits"</b>
      } else {
        <b class="bad-news">"Doesn't fit"</b>
      }
    }
  </label>
}

fn outcome(order: Order, editing: Int?) -> Text {
  trial = try_order(desk.shop, editing, order, desk.now) catch refusal { return refusal.reason }
  slot = trial.slot else return "They've lost their place, and get a time when they come in."
  barber = barber_name(desk.shop, slot.barber)
  match trial.clash {
    some(:not_free_until(at)) => return "{barber} isn't free for that until {clock(at)}."
    some(:holds_up(id)) =>
      return "That would run into {trial.shop.card(id)?.order.name else "someone"}'s appointment."
    none => {}
  }

  var words = "They'd sit down at {clock(slot.start)} with {barber}."
  anyone = trial_of(Order { ..order, wanted: none }, editing)?.slot
  if anyone is some(sooner) and sooner.start < slot.start {
    words.add(" Taking anyone would be {length(slot.start - sooner.start)} sooner.")
  }

  others = delays(desk.shop, trial.shop, desk.now).filter(delay => delay.id != trial.id)
  if others.is_empty() { words } else { "{words} {delay_sentence(trial.shop, others)}" }
}

// Gives the words to say to whoever has just been added.
fn announce_newcomer() {
  card = desk.shop.cards.last() else return
  slot = slot_of(desk.slots, card.id) else return
  (name, barber) = (card.order.name, barber_name(desk.shop, slot.barber))
  words = if card.order.appointment is some(at) {
    "{name} is booked for {clock(at)}."
  } else if slot.start == desk.now {
    "{name} can sit down now with {barber}."
  } else {
    "{name}: about {length(slot.start - desk.now)}. Be back by {clock(time_to_be_back(slot, desk.now))}."
  }

  toasts.show(words, kind: :success)
}
