// The Step out form, while another window or the clock changes the board.
import test_tabs { BrowserTab, open_tab, wait }
import ./page_helpers {
  agree_on, ask_for_new_time, ask_to_step_out, edit_card, outcome, planned, shop_of_al_and_bo,
  step_out, ticket, walk_in,
}

with test_tabs

// Ann is out until 9:10, and the first window has the form for a new time open.
fn two_windows() -> (BrowserTab, BrowserTab) {
  desk = shop_of_al_and_bo()
  walk_in(desk, "Ann", "Al")
  ask_to_step_out(desk, "Ann")
  desk.click("Hold their place")
  ask_for_new_time(desk, "Ann")
  expect desk.value("Back by") == "09:10"
  (desk, open_tab("/"))
}

test "a time that's left alone follows the one that another window agrees" {
  set_time_limit(120s)
  (desk, other) = two_windows()
  agree_on(other, "Ann", "09:45")
  expect desk.value("Back by") == "09:45"
  desk.click("Hold their place")
  wait(11m)
  expect ticket(desk, "Ann")[2] == "Al at 9:45 AM Due back by 9:45 AM"
}

test "it follows each change, even an Undo or the customer's return" {
  set_time_limit(120s)
  (desk, other) = two_windows()
  for time in ["09:45", "09:30"] { agree_on(other, "Ann", time) }
  expect desk.value("Back by") == "09:30"
  other.click("Undo")
  expect desk.value("Back by") == "09:45"
  other.click("Back: Ann")
  expect desk.value("Back by") == "09:10"
}

test "a time that's typed or picked is kept, even if it's one that was agreed" {
  set_time_limit(120s)
  (is_typed, kept) = each((true, "20"), (true, "10"), (false, "10"))
  (desk, other) = two_windows()
  if is_typed { desk.type("Back by", "09:{kept}") } else { desk.click("In 10 min") }
  for time in ["09:20", "09:45"] { agree_on(other, "Ann", time) }
  expect desk.value("Back by") == "09:{kept}"
  desk.click("Hold their place")
  expect ticket(other, "Ann")[2] == "Al at 9:{kept} AM Due back by 9:{kept} AM"
}

test "the clock alone doesn't change the time, whether it was agreed or offered" {
  set_time_limit(120s)
  (desk, other) = two_windows()
  walk_in(other, "Ben", "Bo")
  ask_to_step_out(other, "Ben")
  wait(11m)
  expect [desk, other].map(tab => tab.value("Back by")) == ["09:10", "09:10"]
}

test "someone who has lost their place can agree on a new one, at the end of the line" {
  set_time_limit(120s)
  tab = shop_of_al_and_bo()
  walk_in(tab, "Ann", "Al")
  step_out(tab, "Ann", "09:05")
  walk_in(tab, "Ben", "Al")
  wait(6m)
  edit_card(tab, "Ann")
  expect outcome(tab) == "They've lost their place, and get a time when they come in."
  tab.click("Cancel")
  ask_for_new_time(tab, "Ann")
  tab.type("Back by", "09:10")
  expect outcome(tab)
    == "A new place at the end of the line is held until 9:10 AM. They'd sit down at 9:31 AM with Al."
  tab.click("Hold their place")
  expect planned(tab, ["Ben", "Ann"]) == ["Al at 9:06 AM", "Al at 9:31 AM"]
}
