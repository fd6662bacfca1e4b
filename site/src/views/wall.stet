// The Waiting room tab, which is for customers to read from across the shop.
import ../desk
import ../rules/advice { cost_of_offer, quote, sooner_with_anyone, time_to_be_back }
import ../rules/card { Card }
import ../rules/forecast { slot_of }
import ../rules/planner { Slot }
import ../wording { barber_name, clock, length, short_list, tint, wait }

data Turn { key id: Int, card: Card, slot: Slot }

// Everyone who has a time, in the order in which they'll sit down.
fn turns() -> List<Turn> {
  desk.shop.cards
    .filter(card => card.is_pending())
    .filter_map(card => slot_of(desk.slots, card.id).map(slot => Turn { id: card.id, card, slot }))
    .sorted_by(turn => turn.slot.start)
}

pub view Wall() {
  live coming = turns()
  live unplanned =
    desk.shop.cards.filter(card => card.is_pending() and slot_of(desk.slots, card.id) is none)

  <div class="wall dark">
    <section aria-label="Coming up">
      <h2>"Coming up"</h2>
      if @coming.is_empty() { <p class="note">"Nobody is waiting. Come on in."</p> }
      <ol class="turns">
        for turn in @coming { <TurnRow card={turn.card} slot={turn.slot}/> }
      </ol>
      if not @unplanned.is_empty() {
        <p class="note">
          "{short_list(@unplanned.map(card => card.order.name))}: please see us at the desk."
        </p>
      }
    </section>
    <section aria-label="Walk in now">
      <h2>"Walk in now"</h2>
      <ul class="menu">
        for service in desk.shop.team.services {
          slot = quote(desk.shop, service.id, none, desk.slots, desk.now) else continue
          <li><span>{service.name}</span> " " <b>{wait(slot.start - desk.now)}</b></li>
        }
      </ul>
      <p class="note">
        "These waits are for any barber. A later walk-in is only planned before you if that won't hold you up."
      </p>
    </section>
  </div>
}

view TurnRow(card: Card, slot: Slot) {
  <li class="tint-{tint(desk.shop, slot.barber)}" class.now={slot.start == desk.now}>
    <b class="when">
      if slot.start == desk.now { "Now" } else { {clock(slot.start)} }
    </b>
    " "
    <span class="who">
      <b>{card.order.name}</b>
      " "
      <span class="with">"with {barber_name(desk.shop, slot.barber)}"</span>
    </span>
    " "
    <span class="advice">
      <span>{advice(card, slot)}</span>
      if sooner_with_anyone(desk.shop, card, desk.slots, desk.now) is some(offer) {
        " "
        <small class.costly={not cost_of_offer(desk.shop, card, desk.now).is_empty()}>
          "{length(slot.start - offer.start)} sooner with anyone"
        </small>
      }
    </span>
  </li>
}

fn advice(card: Card, slot: Slot) -> Text {
  match card.stage {
    :stepped_out(back_by) => "Be back by {clock(back_by)}"
    :booked => "Appointment"
    _ if slot.start == desk.now => "Take a seat"
    else => "Be back by {clock(time_to_be_back(slot, desk.now))}"
  }
}
