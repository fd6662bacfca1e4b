// Adds a walk-in or an appointment, or edits one, with a quote beside each choice of barber.
import time { TimeOfDay }
import ../desk
import ../prompts
import ../rules/card { Order }
import ../rules/intake { take_order }
import ../wording { coming, time_of_day }
import ./order_quotes { BarberOption, announce_newcomer, outcome }

// `editing` is the card's id and `start` its order. For a new card, `start` has the first values.
pub view OrderForm(start: Order, editing: Int?) {
  var name: Text = if editing is none { "" } else { start.name }
  var service = start.service
  var wanted = start.wanted
  var entered: TimeOfDay? = start.appointment.map(time_of_day)
  var seen = start

  live is_booking = start.appointment is not none
  live appointment = @entered.map(time => {
    // A time that's left alone keeps its day, even if that has passed.
    if start.appointment is some(at) and time_of_day(at) == time {
      at
    } else {
      coming(time, desk.now)
    }
  })

  live draft = Order { ..start, service: @service, wanted: @wanted, appointment: @appointment }
  live has_time = not @is_booking or @entered is not none

  // Another window can change the card meanwhile. A field that's been left alone follows it, so
  // that saving doesn't take that change back. Each field starts out as the card has it, so one
  // that still matches the card has no change of its own to lose, even if it was typed in and put
  // back.
  task follow_card {
    restart on start

    if @name == @seen.name { @name = start.name }
    if @service == @seen.service { @service = start.service }
    if @wanted == @seen.wanted { @wanted = start.wanted }
    if @entered == @seen.appointment.map(time_of_day) {
      @entered = start.appointment.map(time_of_day)
    }

    @seen = start
  }

  fn choose_service(id: Int) {
    @service = id
    if desk.shop.team.choices(id, @wanted).is_empty() { @wanted = none }
  }

  fn save() {
    valid = prompts.read_name(@name) else return
    order = Order { ..@draft, name: valid }
    if not @has_time or not desk.change(it => take_order(edit it, editing, order, desk.now)) {
      return
    }

    if editing is none { announce_newcomer() }
    prompts.close()
  }

  <form on.submit={save()}>
    <h2 id="prompt-title">
      if editing is not none {
        "Edit {start.name}'s card"
      } else if @is_booking {
        "Book an appointment"
      } else {
        "Add a walk-in"
      }
    </h2>
    <div class="fields">
      <label>
        "Name" <input required autofocus autocomplete="off" maxlength="30" value={edit @name}/>
      </label>
      if @is_booking {
        <label>"Time" <input type="time" required value={edit @entered}/></label>
      }
    </div>
    <fieldset class="choice-chips">
      <legend>"Service"</legend>
      for option in desk.shop.team.services {
        <label class="choice-chip">
          <input
            type="radio"
            name="service"
            checked={@service == option.id}
            on.change={choose_service(option.id)}
          />
          {option.name}
        </label>
      }
    </fieldset>
    <fieldset class="options">
      <legend>"Barber"</legend>
      for barber in barber_options() key barber {
        <BarberOption
          draft={Order { ..@draft, wanted: barber }}
          editing={editing}
          has_time={@has_time}
          is_chosen={@wanted == barber}
          on.choose={@wanted = barber}
        />
      }
    </fieldset>
    <p class="outcome" role="status">
      if @has_time { {outcome(@draft, editing)} } else { "Enter a time." }
    </p>
    <footer>
      <button type="button" on.click={prompts.close()}>"Cancel"</button>
      <button class="primary">
        if editing is none { "Add to the board" } else { "Save" }
      </button>
    </footer>
  </form>
}

// None stands for anyone.
fn barber_options() -> List<Int?> {
  var options: List<Int?> = [none]
  for barber in desk.shop.team.barbers {
    if barber.is_in { options.push(barber.id) }
  }

  options
}
