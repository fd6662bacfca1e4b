// Plans a barber's break, and shows first whom it would delay.
import time { TimeOfDay }
import ../desk
import ../prompts
import ../rules/cost { cost_of }
import ../rules/forecast { forecast }
import ../rules/planner { Minute }
import ../rules/team { Length }
import ../wording { clock, coming, cost_sentence, time_of_day }
import ./barber_chips { BarberChips }

pub view BreakForm(first_barber: Int) {
  var barber = first_barber
  var is_at_once = true
  var entered: TimeOfDay? = time_of_day((desk.now + 30).ceil_div(15) * 15)
  var minutes: Length? = 15

  live at = if @is_at_once { some(desk.now) } else { @entered.map(it => coming(it, desk.now)) }

  fn save() {
    (some(start), some(length)) = (@at, @minutes) else return
    if desk.change(it => it.plan_break(@barber, start, length, desk.now)) { prompts.close() }
  }

  <form on.submit={save()}>
    <h2 id="prompt-title">"Plan a break"</h2>
    <BarberChips barber={edit @barber}/>
    <label>
      <input type="checkbox" role="switch" checked={edit @is_at_once}/>
      "As soon as the chair is free"
    </label>
    if not @is_at_once {
      <label>"Time" <input type="time" required value={edit @entered}/></label>
    }
    <label>"Minutes" <input inputmode="numeric" required value={edit @minutes}/></label>
    <p class="outcome" role="status">
      if (@at, @minutes) is (some(start), some(length)) {
        {outcome(@barber, start, length)}
      } else {
        "Enter a time, and from 1 to 240 minutes."
      }
    </p>
    <footer>
      <button type="button" on.click={prompts.close()}>"Cancel"</button>
      <button class="primary">"Plan the break"</button>
    </footer>
  </form>
}

fn outcome(barber: Int, at: Minute, minutes: Length) -> Text {
  after = match desk.preview(it => it.plan_break(barber, at, minutes, desk.now)) {
    :allowed(shop) => shop
    :refused(refusal) => return refusal.reason
  }

  id = after.breaks.last()?.id else panic("the new break is the last")
  slot = forecast(after, desk.now).first_where(it => it.job == :rest(id)) else return ""
  cost = cost_of(desk.shop, after, desk.now)
  "It would run from {clock(slot.start)} to {clock(slot.end)}. {cost_sentence(after, cost)}"
}
