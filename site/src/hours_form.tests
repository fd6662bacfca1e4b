// The Hours form, and what other forms say when they'd keep a barber later.
import test_tabs { BrowserTab, css, open_tab, role, wait }
import ./page_helpers {
  add_and_seat, ask_for_hours, ask_to_seat, ask_to_step_out, book, edit_card, outcome, planned,
  set_hours, set_shop_hours, shop_of_al_and_bo, ticket, walk_in,
}

with test_tabs

// Al finishes at 9:50, and has Ann at 9:00 and Ben at 9:25.
fn full_morning() -> BrowserTab {
  tab = shop_of_al_and_bo()
  set_hours(tab, "Al", finish: "09:50")
  for name in ["Ann", "Ben"] { walk_in(tab, name, "Al") }
  tab
}

test "the form starts with the barber's hours, gives both warnings, and is undone" {
  tab = full_morning()
  ask_for_hours(tab, "Al", start: "09:10")
  expect tab.value("Finish") == "09:50"
  expect outcome(tab) == "Delays Ann by 10 min and Ben by 10 min. Keeps Al until 10:00 AM."
  tab.click("Save")
  expect planned(tab, ["Ann", "Ben"]) == ["Al at 9:10 AM", "Al at 9:35 AM"]
  ask_for_hours(tab, "Bo")
  expect (tab.value("Start"), tab.value("Finish"), outcome(tab)) == ("", "", "Delays nobody.")
  tab.click("Cancel")
  tab.click("Undo")
  expect planned(tab, ["Ann", "Ben"]) == ["Al at 9:00 AM", "Al at 9:25 AM"]
}

test "a barber's finish has to be after their start, but may be outside the shop's hours" {
  tab = shop_of_al_and_bo()
  set_shop_hours(tab, "10:00", "17:00")
  set_hours(tab, "Bo", finish: "10:00")
  expect outcome(tab) == "The finish has to be later than the start."
  tab.type("Start", "")
  tab.click("Save")
  walk_in(tab, "Ann", "Anyone")
  expect planned(tab, ["Ann"]) == ["Bo at 9:00 AM"]
}

test "the form follows another window's change to the field that was left alone" {
  desk = shop_of_al_and_bo()
  other = open_tab("/")
  ask_for_hours(desk, "Al", start: "09:30")
  set_hours(other, "Al", start: "09:15", finish: "12:00")
  expect (desk.value("Start"), desk.value("Finish")) == ("09:30", "12:00")
}

test "a field that was changed and put back counts as left alone" {
  set_time_limit(120s)
  desk = shop_of_al_and_bo()
  other = open_tab("/")
  set_hours(desk, "Al", finish: "12:00")
  ask_for_hours(desk, "Al", finish: "13:00")
  desk.type("Finish", "12:00")

  // A time field goes on showing what was typed until the cursor leaves it.
  desk.focus("Start")
  set_hours(other, "Al", finish: "14:00")
  expect desk.value("Finish") == "14:00"
}

test "a break may keep a barber later, and its form says so" {
  tab = full_morning()
  tab.click(role(:button, "Break"))
  tab.click("As soon as the chair is free")
  tab.type("Time", "09:25")
  tab.type("Minutes", "30")
  expect outcome(tab)
    == "It would run from 9:25 AM to 9:55 AM. Delays Ben by 30 min. Keeps Al until 10:20 AM."
  tab.click("Plan the break")
  expect planned(tab, ["Ben"]) == ["Al at 9:55 AM"]
}

test "so may stepping out, a longer service, or seating someone by hand" {
  tab = full_morning()
  ask_to_step_out(tab, "Ann")
  expect outcome(tab).ends_with("Delays Ben by 10 min. Keeps Al until 10:00 AM.")
  tab.click("Cancel")
  edit_card(tab, "Ben")
  tab.click(role(:radio, "Skin fade"))
  expect outcome(tab).ends_with("would be 25 min sooner. Keeps Al until 10:00 AM.")
  tab.click("Save")
  set_hours(tab, "Bo", finish: "09:20")
  ask_to_seat(tab, "Ann")
  expect tab.texts(css("dialog .good-news")) == ["Delays nobody."]
  expect tab.texts(css("dialog .bad-news")) == ["Delays nobody. Keeps Bo until 9:25 AM."]
}

test "an edit that takes a walk-in past the finish only warns if it keeps the barber later" {
  set_time_limit(120s)
  (has_later_cut, warning) = each((false, " Keeps Al until 9:35 AM."), (true, ""))
  tab = shop_of_al_and_bo()
  if has_later_cut { book(tab, "Pat", "Al", "11:00") }
  set_hours(tab, "Al", finish: "09:30")
  walk_in(tab, "Ann", "Al")
  edit_card(tab, "Ann")
  tab.click(role(:radio, "Skin fade"))
  expect outcome(tab) == "They'd sit down at 9:00 AM with Al.{warning}"
  tab.click("Save")
  expect ticket(tab, "Ann").has("Ends 5 min after Al finishes")
}

test "an offer that keeps a barber later says so, and isn't green on the board or the wall" {
  (finish, warnings) = each(("09:30", 0), ("09:29", 1))
  tab = shop_of_al_and_bo()
  add_and_seat(tab, "Joe", "Al")
  walk_in(tab, "Ann", "Al")
  set_hours(tab, "Al", finish: "09:30")
  set_hours(tab, "Bo", finish: finish)
  wait(5m)
  expect tab.texts(css(".offer")) == ["Take anyone: 20 min sooner, with Bo"]
  expect tab.texts(css(".cost"))
    == List.filled(warnings, Text("Delays nobody. Keeps Bo until 9:30 AM."))
  expect tab.count(css(".offer.costly")) == warnings
  tab.click("Waiting room")
  expect tab.count(css(".advice .costly")) == warnings
}
