// The shop's opening and closing time for each day of the week.
import browser
import locale
import time { TimeOfDay }
import ../desk
import ../rules/hours { ClockTime, Weekday, weekday }
import ../wording { clock_time, entry_for }

// The real clock counts from a Thursday, and the sample's from its own Saturday.
const thursday = 4
const saturday = 6

pub view ShopHours() {
  live first_day = if desk.is_sample { saturday } else { thursday }

  <h2>"Opening hours"</h2>
  <p class="muted">
    "These are every barber's start and finish, and a blank means no limit. To change one barber's for today, press Hours on the Board."
  </p>
  <div class="week">
    for number in 1..=7 {
      <DayRow name={locale.weekday_name(number)} day={(number - @first_day).floor_mod(7)}/>
    }
  </div>
}

view DayRow(name: Str, day: Weekday) {
  live hours = desk.shop.team.week[day]

  fn save(start: ClockTime?, finish: ClockTime?) {
    desk.change(it => it.set_shop_hours(day, start, finish))
  }

  <div class="day" role="group" aria-label={name}>
    <b>
      {name} if day == weekday(desk.now) { " " <span class="badge">"Today"</span> }
    </b>
    <TimeField label="{name} opens" saved={@hours.start} on.save={save(value, @hours.finish)}/>
    <span class="muted">"to"</span>
    <TimeField label="{name} closes" saved={@hours.finish} on.save={save(@hours.start, value)}/>
  </div>
}

// A time field reports a change at each key, and 5:00 PM is 5:00 AM on the way. So this one only
// saves at Enter, or when it's left.
view TimeField(label: Str, saved: ClockTime?, on.save: ClockTime?) {
  var entered: TimeOfDay? = entry_for(saved)

  task follow_shop {
    restart on saved

    @entered = entry_for(saved)
  }

  fn save() {
    typed = @entered.map(clock_time)
    if typed == saved { return }

    // It stays so if the time is refused.
    @entered = entry_for(saved)
    on.save(typed)
  }

  // It waits a moment, in which the page says what was wrong with the entry.
  fn put_back() {
    await next_draw()
    @entered = entry_for(saved)
  }

  <input
    type="time"
    aria-label={label}
    value={edit @entered}
    on.blur={if is_half_typed(event_of(event.handle)) { await put_back() } else { save() }}
    on.keydown.enter={if not is_half_typed(event_of(event.handle)) { save() }}
  />
}

// A field's var is none for a half-typed time as for a blank, so only the browser can tell.
fn is_half_typed(event: browser.Event?) -> Bool {
  event?.target?.as<HTMLInputElement>() is some(field) and field.validity.bad_input
}
