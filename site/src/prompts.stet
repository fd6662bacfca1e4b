// Which dialog is open, and what it means to move a card to another column.
import unicode
import widgets/toasts
import ./desk
import ./rules/card { Card, Order }
import ./rules/columns { Column, column_of }
import ./rules/planner { Minute }
import ./rules/shop { Refusal }
import ./rules/team { Name }

pub type Prompt =
  | add(Order)
  | amend(id: Int)
  | seat(id: Int)
  | step_out(id: Int)
  | plan_break(barber: Int)
  | hours(barber: Int)
  | help

pub var open: Prompt? = none

pub fn show(prompt: Prompt) { @open = prompt }

pub fn close() { @open = none }

// The sample and the real shop use the same ids for different cards.
task close_on_switch {
  restart on desk.is_sample

  @open = none
}

// Opens a new card, for the first service that's on offer unless one is given.
pub fn add_card(service: Int? = none, appointment: Minute? = none) {
  team = desk.shop.team
  offered = team.services.first_where(it => not team.choices(it.id, none).is_empty())?.id
  first = service else offered else return ask_for_barber()
  show(:add(Order { name: "New", service: first, appointment }))
}

// The time starts out on a quarter hour that's at least an hour away.
pub fn book() { add_card(appointment: (desk.now + 60).ceil_div(15) * 15) }

pub fn plan_break() {
  show(:plan_break(first_barber_in() else return ask_for_barber()))
}

pub fn change_hours() { show(:hours(first_barber_in() else return ask_for_barber())) }

fn first_barber_in() -> Int? { desk.shop.team.barbers.first_where(it => it.is_in)?.id }

fn ask_for_barber() {
  toasts.show("No barber is in to do that. See the Shop tab.", kind: :warning)
}

// Reads a name from a field, and says so if it's blank.
pub fn read_name(text: Str) -> Name? {
  name = Name.of(unicode.trim(text))
  if name is none { toasts.show("Enter a name.", kind: :warning) }
  name
}

pub fn move_card(id: Int, to: Column) {
  card = copy desk.shop.card(id) else return
  if column_of(card) == to {
    if to is :waiting {
      toasts.show("The line keeps the order in which people came in.")
    }

    return
  }

  if card.stage is :done(..) { return desk.refuse(Refusal.already_done) }
  match to {
    :waiting => bring_in(card)
    :stepped_out if card.is_pending() => show(:step_out(id))
    :stepped_out => desk.refuse(Refusal.already_seated)
    :booked => toasts.show("Only an appointment that hasn't arrived goes there.", kind: :warning)
    :in_chair => seat(card)
    :done => desk.finish(id)
  }
}

fn bring_in(card: Card) {
  is_late = card.has_lost_place(desk.now)
  if desk.change(it => it.wait(card.id, desk.now)) and is_late {
    toasts.show("{card.order.name} was late, and is now at the end of the line.")
  }
}

// There's nothing to ask if the suggested barber is the one they want, or the only one who's free.
fn seat(card: Card) {
  free = desk.shop.team.choices(card.order.service, card.order.wanted)
    .count(choice => desk.shop.is_chair_free(choice.barber, desk.now))
  if desk.suggestion_for(card.id) is some(barber) and free == 1 {
    desk.seat(card.id, barber)
  } else {
    show(:seat(card.id))
  }
}
