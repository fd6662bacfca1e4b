// The Waiting room tab, which is for customers to read from across the shop.
import ../desk
import ../rules/card { Card }
import ../rules/forecast { slot_of }
import ../rules/offers { cost_of_offer, sooner_with_anyone }
import ../rules/planner { Slot }
import ../rules/quotes { menu_quotes }
import ../rules/summons { summons_for }
import ../wording { barber_name, clock, length, quoted_wait, short_list, tint }

// A screen on the wall has room for this many customers, and counts the rest. A phone lists them
// all.
const most_rows = 20

data Row { key id: Int, card: Card, slot: Slot }

// Everyone who has a time, in the order in which they'll sit down.
fn coming_up() -> List<Row> {
  desk.shop.cards
    .filter(card => card.is_pending())
    .filter_map(card => slot_of(desk.slots, card.id).map(slot => Row { id: card.id, card, slot }))
    .sorted_by(row => row.slot.start)
}

pub view Wall() {
  live coming = coming_up()
  live menu = menu_quotes(desk.shop, desk.slots, desk.now)
  live has_time = @menu.any(service => service.slot is not none)
  live unplanned =
    desk.shop.cards.filter(card => card.is_pending() and slot_of(desk.slots, card.id) is none)

  <div class="wall dark">
    <section aria-label="Coming up">
      <h2>"Coming up"</h2>
      if @coming.is_empty() and not desk.shop.cards.any(card => card.stage is :waiting) {
        <p class="note">
          if @has_time { "Nobody is waiting. Come on in." } else { "Nobody is waiting." }
        </p>
      }
      <ol class="turns">
        for place, row in @coming {
          <CustomerRow card={row.card} slot={row.slot} is_extra={place >= most_rows}/>
        }
      </ol>
      if @coming.size > most_rows { <p class="more">"and {@coming.size - most_rows} more"</p> }
      if not @unplanned.is_empty() {
        <p class="note">
          "{short_list(@unplanned.map(card => card.order.name))}: please see us at the desk."
        </p>
      }
    </section>
    <section aria-label="Walk in now">
      <h2>"Walk in now"</h2>
      <ul class="menu">
        for service in @menu {
          <li>
            <span class="service" style.--ems={width_in_ems(service.name)}>
              <span>{service.name}</span>
            </span>
            " "
            <b>{quoted_wait(service.slot, desk.now)}</b>
          </li>
        }
      </ul>
      <p class="note">
        "These waits are for any barber. A later walk-in is only planned before you if that won't hold you up."
      </p>
    </section>
  </div>
}

// A generous guess, by which the style sheet shrinks a long name to fit its row.
fn width_in_ems(text: Str) -> F64 {
  var width = 0.0
  for letter in text.chars {
    width += match letter {
      ' ' | '.' | 'f' | 'i' | 'j' | 'l' | 'r' | 't' => 0.4
      'm' | 'w' | 'M' | 'W' => 1.05
      'a'..='z' | '0'..='9' => 0.6
      'A'..='Z' => 0.8
      else => 1.1
    }
  }

  width
}

view CustomerRow(card: Card, slot: Slot, is_extra: Bool) {
  live with_barber = "with {barber_name(desk.shop, slot.barber)}"

  <li
    class="tint-{tint(desk.shop, slot.barber)}"
    class.now={slot.start == desk.now}
    class.extra={is_extra}
  >
    <b class="when">
      if slot.start == desk.now { "Now" } else { {clock(slot.start)} }
    </b>
    " "
    <span class="who" style.--ems={width_in_ems("{card.order.name} {@with_barber}")}>
      <b>{card.order.name}</b>
      " "
      <span class="with">{@with_barber}</span>
    </span>
    " "
    <span class="advice">
      <span>{advice(card, slot)}</span>
      if sooner_with_anyone(desk.shop, card, desk.slots, desk.now) is some(offer) {
        " "
        <small class.costly={not cost_of_offer(desk.shop, card, desk.now).is_nothing()}>
          "{length(slot.start - offer.start)} sooner with anyone"
        </small>
      }
    </span>
  </li>
}

fn advice(card: Card, slot: Slot) -> Text {
  match summons_for(card, slot, desk.now) {
    :take_a_seat => "Take a seat"
    :be_back_by(time) | :due_back_by(time) => "Be back by {clock(time)}"
    :appointment => "Appointment"
    :be_here_by(time) => "Be here by {clock(time)}"
  }
}
