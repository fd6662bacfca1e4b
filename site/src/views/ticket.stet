// One customer's card on the board.
import icons { Icon }
import ../desk
import ../rules/card { Card }
import ../rules/chair { minutes_left }
import ../rules/columns { quote_error }
import ../rules/forecast { slot_of }
import ../rules/offers { cost_of_offer, sooner_with_anyone, take_anyone }
import ../rules/planner { Slot }
import ../rules/suggestions { passed_by, suggested_barber }
import ../rules/summons { summons_for }
import ../wording { barber_name, clock, cost_sentence, length, service_name, short_list, tint }
import ./card_actions { CardActions }

pub view Ticket(card: Card) {
  live slot = slot_of(desk.slots, card.id)
  live barber = if card.stage is :done(who, ..) { some(who) } else { @slot?.barber }

  <article class="ticket tint-{tint(desk.shop, @barber)}" aria-label={card.order.name}>
    <header>
      <h3>{card.order.name}</h3>
      <span class="figure">{figure(card, @slot)}</span>
    </header>
    <div class="details"><p class="order">{order_line(card)}</p><CardActions card={card}/></div>
    if card.is_pending() { <Prospects card={card} slot={@slot}/> } else { <Cut card={card}/> }
    if not card.is_pending() and @slot is some(cut) { <Overtime slot={cut}/> }
  </article>
}

// The number in the card's corner: the wait, what's left of the cut, or how long it took.
fn figure(card: Card, slot: Slot?) -> Text {
  if card.stage is :done(_, since, until) { return "Took {length(until - since)}" }
  if minutes_left(desk.shop, card, desk.now) is some(left) {
    if left == 0 { return "Finishing" }
    return if left > 0 { "{length(left)} left" } else { "{length(-left)} over" }
  }

  start = slot?.start else return ""
  if start == desk.now { "Now" } else { "in {length(start - desk.now)}" }
}

fn order_line(card: Card) -> Text {
  service = service_name(desk.shop, card.order.service)
  if card.stage is :in_chair(barber, _) | :done(barber, ..) {
    return "{service} with {barber_name(desk.shop, barber)}"
  }

  if card.order.appointment is some(at) { return "{service}, booked for {clock(at)}" }
  wanted = card.order.wanted else return "{service}, takes anyone"
  "{service}, wants {barber_name(desk.shop, wanted)}"
}

view Prospects(card: Card, slot: Slot?) {
  if slot is some(planned) {
    <p class="plan">
      <span class="chair">
        "{barber_name(desk.shop, planned.barber)} at {clock(planned.start)}"
      </span>
      if return_line(card, planned) is some(line) { " " <b>{line}</b> }
    </p>
    <Notes card={card} slot={planned}/>
  } else if card.has_lost_place(desk.now) {
    <p class="alarm">
      "Held until {clock(card.held_until() else desk.now)}. They'll rejoin at the end of the line."
    </p>
  } else {
    <p class="alarm">"No barber who's in matches this card. Edit it to get a time."</p>
  }
}

fn return_line(card: Card, slot: Slot) -> Text? {
  match summons_for(card, slot, desk.now) {
    :be_back_by(time) => "Be back by {clock(time)}"
    :due_back_by(time) => "Due back by {clock(time)}"
    :be_here_by(time) => "Held until {clock(time)}"
    :appointment if slot.start == desk.now => "Held until {clock(try card.held_until())}"
    :appointment | :take_a_seat => none
  }
}

view Notes(card: Card, slot: Slot) {
  live slip = slot.start - (card.order.appointment else card.quoted else slot.start)
  live passed = passed_by(desk.shop, card, desk.slots).map(other => other.order.name)

  if @slip > columns.quote_tolerance {
    promise = if card.order.appointment is none { "quoted" } else { "booked" }
    <p class="alarm">"{length(@slip)} later than {promise}"</p>
  }
  <Overtime slot={slot}/>
  if suggested_barber(desk.shop, card, desk.slots, desk.now) is not none
      and not @passed.is_empty() {
    <p class="fair">"Goes before {short_list(@passed)}, and delays nobody."</p>
  }
  if sooner_with_anyone(desk.shop, card, desk.slots, desk.now) is some(offer) {
    <Offer card={card} saving={slot.start - offer.start} barber={offer.barber}/>
  }
}

view Overtime(slot: Slot) {
  live minutes = desk.shop.team.overtime(slot, desk.now)

  if @minutes > 0 {
    <p class="alarm">
      "Ends {length(@minutes)} after {barber_name(desk.shop, slot.barber)} finishes"
    </p>
  }
}

view Offer(card: Card, saving: Int, barber: Int) {
  live cost = cost_of_offer(desk.shop, card, desk.now)
  live is_costly = not @cost.is_nothing()

  <button
    class="small offer"
    class.costly={@is_costly}
    aria-describedby={if @is_costly { some("cost-{card.id}") } else { none }}
    on.click={desk.change(it => take_anyone(edit it, card, desk.now))}
  >
    <Icon name={icons.zap}/>
    "Take anyone: {length(saving)} sooner, with {barber_name(desk.shop, barber)}"
  </button>
  if @is_costly {
    <p class="cost" id="cost-{card.id}">{cost_sentence(desk.shop, @cost)}</p>
  }
}

view Cut(card: Card) {
  if card.stage is :in_chair(_, since) {
    left = minutes_left(desk.shop, card, desk.now) else 0
    <progress
      aria-label="Progress of the cut"
      max={desk.now - since + max(left, 0)}
      value={desk.now - since}
    ></progress>
  } else if quote_error(card) is some(minutes) {
    <p class="verdict" class.alarm={minutes > columns.quote_tolerance}>{verdict(minutes)}</p>
  }
}

fn verdict(minutes: Int) -> Text {
  if minutes == 0 { return "Sat down as quoted" }
  if minutes < 0 { "Sat down {length(-minutes)} early" } else { "Sat down {length(minutes)} late" }
}
