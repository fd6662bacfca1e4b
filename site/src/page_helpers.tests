// Ways to work the page and read it back, which the page tests share. Most of those start from the
// sample Saturday, whose forecast is in rules/sample.tests.
import json
import test_tabs { BrowserTab, css, open_blank_tab, open_tab, role }
import ./rules/forecast { forecast, slot_of }
import ./rules/sample { Sample }
import ./wording { length }

pub fn chairs(tab: BrowserTab) -> List<Text> { tab.texts(css(".chairs .doing")) }

// What a screen reader says for each block in a barber's lane.
pub fn lane(tab: BrowserTab, barber: Str) -> List<Text> {
  blocks = ".lane[aria-label^='{barber}'] .block"
  List.filled_by(tab.count(css(blocks)), i => tab.name_of(css("{blocks}:nth-child({i + 1})")))
}

pub fn skip_ahead(tab: BrowserTab, minutes: Int) {
  for _ in 0..minutes / 5 { tab.click("+5 min") }
}

// The names in a column, which is given by its class.
pub fn names_in(tab: BrowserTab, column: Str) -> List<Text> {
  tab.texts(css(".column.{column} h3"))
}

// The lines of a customer's card, apart from its name and its buttons.
pub fn ticket(tab: BrowserTab, name: Str) -> List<Text> {
  tab.texts(css(".ticket[aria-label='{name}'] :is(.figure, p, .offer)"))
}

// An empty board at 9:00, on the real clock. A haircut takes each barber 25 minutes.
pub fn shop_of_al_and_bo() -> BrowserTab {
  tab = open_tab("/")
  tab.click("Use it for my shop")
  for barber in ["Al", "Bo"] {
    tab.type("New barber", barber)
    tab.press("enter")
  }

  tab.click("Board")
  tab
}

// The Shop tab's fields for today's day of the week.
pub fn today_field(which: Str) -> Text { css(".day:has(.badge) input[aria-label$='{which}']") }

pub fn set_shop_hours(tab: BrowserTab, opens: Str, closes: Str) {
  tab.click("Shop")
  tab.type(today_field("opens"), opens)
  tab.type(today_field("closes"), closes)
  tab.click("Board")
}

// Fills in the Hours form, and leaves it open.
pub fn ask_for_hours(tab: BrowserTab, barber: Str, start: Str? = none, finish: Str? = none) {
  tab.click("Hours")
  tab.click(role(:radio, barber))
  if start is some(time) { tab.type("Start", time) }
  if finish is some(time) { tab.type("Finish", time) }
}

pub fn set_hours(tab: BrowserTab, barber: Str, start: Str? = none, finish: Str? = none) {
  ask_for_hours(tab, barber, start: start, finish: finish)
  tab.click("Save")
}

// What the open form says would happen.
pub fn outcome(tab: BrowserTab) -> Text {
  [line] = tab.texts(css(".outcome")) else panic("an open form has one outcome")
  line
}

// Each customer's row in the Waiting room, which has to be showing.
pub fn wall_rows(tab: BrowserTab) -> List<Text> { tab.texts(css(".turns li")) }

// With whom and when each of these customers is planned.
pub fn planned(tab: BrowserTab, names: [Str]) -> List<Text> {
  names.flat_map(name => tab.texts(css(".ticket[aria-label='{name}'] .chair")))
}

pub fn suggested(tab: BrowserTab) -> List<Text> { tab.texts(css(".chairs .go")) }

// Fills in the form for a haircut, and leaves it open.
pub fn ask_to_book(tab: BrowserTab, name: Str, barber: Str, time: Str) {
  tab.click("Book")
  tab.type("Name", name)
  tab.type("Time", time)
  tab.click(role(:radio, barber))
}

pub fn book(tab: BrowserTab, name: Str, barber: Str, time: Str) {
  ask_to_book(tab, name, barber, time)
  tab.click("Add to the board")
}

pub fn walk_in(tab: BrowserTab, name: Str, barber: Str) {
  tab.click("Add walk-in")
  tab.type("Name", name)
  tab.click(role(:radio, barber))
  tab.click("Add to the board")
}

pub fn choose_from_menu(tab: BrowserTab, name: Str, item: Str) {
  tab.click("More for {name}")
  tab.click(item)
}

// Each of these opens a form from a card's menu, and leaves it open.
pub fn edit_card(tab: BrowserTab, name: Str) { choose_from_menu(tab, name, "Edit…") }

pub fn ask_to_seat(tab: BrowserTab, name: Str) { choose_from_menu(tab, name, "Seat with…") }

pub fn ask_to_step_out(tab: BrowserTab, name: Str) { choose_from_menu(tab, name, "Step out…") }

pub fn ask_for_new_time(tab: BrowserTab, name: Str) {
  choose_from_menu(tab, name, "Agree on a new time…")
}

pub fn seat_with(tab: BrowserTab, name: Str, barber: Str) {
  ask_to_seat(tab, name)
  tab.click(css(".option", showing: barber))
}

// Adds a walk-in who wants this barber, and seats them there by hand.
pub fn add_and_seat(tab: BrowserTab, name: Str, barber: Str) {
  walk_in(tab, name, barber)
  seat_with(tab, name, barber)
}

fn hold_until(tab: BrowserTab, back_by: Str) {
  tab.type("Back by", back_by)
  tab.click("Hold their place")
}

pub fn step_out(tab: BrowserTab, name: Str, back_by: Str) {
  ask_to_step_out(tab, name)
  hold_until(tab, back_by)
}

// The same, for someone who's out already.
pub fn agree_on(tab: BrowserTab, name: Str, back_by: Str) {
  ask_for_new_time(tab, name)
  hold_until(tab, back_by)
}

// The break is for 30 minutes.
pub fn plan_break(tab: BrowserTab, barber: Str, time: Str) {
  tab.click(role(:button, "Break"))
  tab.click(role(:radio, barber))
  tab.click("As soon as the chair is free")
  tab.type("Time", time)
  tab.type("Minutes", "30")
  tab.click("Plan the break")
}

// Opens the page with this board in place of the sample Saturday.
pub fn open_on(sample: Sample) -> BrowserTab {
  tab = open_blank_tab()
  tab.store(:local, "sample", json.encode(sample))
  tab.visit("/")
  tab
}

// The board that the page has saved in the sample's place.
pub fn saved_day(tab: BrowserTab) -> Sample {
  json.decode<Sample>(tab.stored(:local, "sample") else panic("the board is saved"))
}

// Who sits down later on the board that the page has saved than on this one, and by how much.
pub fn put_back_since(tab: BrowserTab, before: Sample) -> List<Text> {
  after = saved_day(tab)
  (old_slots, new_slots) = (forecast(before.shop, before.now), forecast(after.shop, after.now))
  before.shop.cards.filter_map(card => {
    minutes = (try slot_of(new_slots, card.id)).start - (try slot_of(old_slots, card.id)).start
    if minutes > 0 { "{card.order.name} by {length(minutes)}" } else { none }
  })
}

pub fn in_a_sentence(items: [Text]) -> Text {
  if items.size <= 2 { return items.join(" and ") }
  "{items[..items.size - 1].join(", ")}, and {items[items.size - 1]}"
}

// Backspaces over these parts of a time field, which are the hour, the minute, and AM or PM.
pub fn erase_parts(tab: BrowserTab, field: Str, parts: [Int]) {
  tab.focus(field)
  for _ in 0..2 { tab.press("left") }
  for part in 0..=(parts.max() else 0) {
    if part > 0 { tab.press("right") }
    if parts.has(part) { tab.press("backspace") }
  }
}
