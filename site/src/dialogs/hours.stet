// Changes one barber's hours for today, and shows first what that would cost.
import time { TimeOfDay }
import ../desk
import ../prompts
import ../rules/cost { cost_of }
import ../rules/hours { ClockTime }
import ../wording { clock_time, cost_sentence, entry_for }
import ./barber_chips { BarberChips }

pub view HoursForm(first_barber: Int) {
  var barber = first_barber

  <h2 id="prompt-title">"Hours for today"</h2>
  <BarberChips barber={edit @barber}/>
  <BarberHours barber={@barber} key={@barber}/>
}

view BarberHours(barber: Int) {
  live saved = desk.shop.team.hours_of(barber, desk.now)

  var seen = @saved
  var start: TimeOfDay? = entry_for(@saved.start)
  var finish: TimeOfDay? = entry_for(@saved.finish)

  live from = @start.map(clock_time)
  live until = @finish.map(clock_time)

  // A field that still matches the saved hours follows another window's change, as in the order
  // form, even if it was typed in and put back.
  task follow_shop {
    restart on @saved

    if @from == @seen.start { @start = entry_for(@saved.start) }
    if @until == @seen.finish { @finish = entry_for(@saved.finish) }
    @seen = @saved
  }

  fn save() {
    if desk.change(it => it.set_own_hours(barber, @from, @until, desk.now)) { prompts.close() }
  }

  <form on.submit={save()}>
    <div class="times">
      <label>"Start" <input type="time" value={edit @start}/></label>
      <label>"Finish" <input type="time" value={edit @finish}/></label>
    </div>
    <p class="muted">"A blank means no limit. Tomorrow they have the shop's hours again."</p>
    <p class="outcome" role="status">{outcome(barber, @from, @until)}</p>
    <footer>
      <button type="button" on.click={prompts.close()}>"Cancel"</button>
      <button class="primary">"Save"</button>
    </footer>
  </form>
}

fn outcome(barber: Int, start: ClockTime?, finish: ClockTime?) -> Text {
  match desk.preview(it => it.set_own_hours(barber, start, finish, desk.now)) {
    :allowed(after) => cost_sentence(after, cost_of(desk.shop, after, desk.now))
    :refused(refusal) => refusal.reason
  }
}
