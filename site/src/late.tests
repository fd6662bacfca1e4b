// Where an appointment that takes anyone goes when its barber is behind.
import test_tabs { BrowserTab, css, role, wait }
import ./page_helpers {
  add_and_seat, ask_to_seat, book, edit_card, outcome, plan_break, planned, shop_of_al_and_bo,
  suggested, walk_in,
}

with test_tabs

// Joe sits down with Al at 9:00, and Pat takes anyone at 9:25.
fn shop_with_pat_after_joe() -> BrowserTab {
  tab = shop_of_al_and_bo()
  add_and_seat(tab, "Joe", "Al")
  book(tab, "Pat", "Anyone", "09:25")
  tab
}

test "someone who takes anyone waits for their barber, if moving would delay an appointment" {
  set_time_limit(120s)
  tab = shop_with_pat_after_joe()
  book(tab, "Kim", "Bo", "09:30")
  wait(25m)
  tab.click("Arrived: Pat")
  expect planned(tab, ["Pat", "Kim"]) == ["Al at 9:28 AM", "Bo at 9:30 AM"]
  expect suggested(tab).is_empty()
  book(tab, "Lee", "Al", "15:00")
  tab.click("Done: Joe")
  expect planned(tab, ["Pat", "Kim"]) == ["Al at 9:25 AM", "Bo at 9:30 AM"]
  expect suggested(tab) == ["Seat Pat"]
}

test "they move to a barber who's free, and a walk-in gives way" {
  set_time_limit(120s)
  tab = shop_with_pat_after_joe()
  wait(24m)
  walk_in(tab, "Lee", "Bo")
  wait(1m)
  tab.click("Arrived: Pat")
  expect planned(tab, ["Pat", "Lee"]) == ["Bo at 9:25 AM", "Bo at 9:50 AM"]
  expect suggested(tab) == ["Seat Pat"]
}

test "they don't move if that would delay a break" {
  set_time_limit(120s)
  tab = shop_with_pat_after_joe()
  plan_break(tab, "Bo", "09:30")
  wait(25m)
  tab.click("Arrived: Pat")
  expect planned(tab, ["Pat"]) == ["Al at 9:28 AM"] and suggested(tab).is_empty()
  expect tab.texts(css(".breaks li")) == ["Bo: 30 min at 9:30 AM"]
}

test "they can follow the other barber's appointment, and stay behind it once penciled in" {
  set_time_limit(120s)
  is_penciled_in = each(false, true)
  tab = shop_of_al_and_bo()
  book(tab, "Pat", "Anyone", "09:25")
  book(tab, "Kim", "Bo", "09:30")
  wait(24m)
  tab.click("Add walk-in")
  tab.type("Name", "Joe")
  tab.click(role(:radio, "Skin fade"))
  tab.click("Add to the board")
  ask_to_seat(tab, "Joe")
  expect tab.texts(css("dialog .option small"))[0] == "Delays Pat by 30 min."
  tab.click(css(".option", showing: "Al"))
  if is_penciled_in {
    book(tab, "Lee", "Al", "15:00")
    tab.reload()
  }

  expect planned(tab, ["Kim", "Pat"]) == ["Bo at 9:30 AM", "Bo at 9:55 AM"]
  wait(1m)
  tab.click("Arrived: Pat")
  wait(5m)
  tab.click("Arrived: Kim")
  expect suggested(tab) == ["Seat Kim"]
  tab.click("Seat Kim")
  expect planned(tab, ["Pat"]) == ["Bo at 9:55 AM"]
}

test "someone who was moved for a booking doesn't take their old barber back from it" {
  set_time_limit(120s)
  tab = shop_of_al_and_bo()
  book(tab, "Pat", "Anyone", "09:25")
  book(tab, "Sam", "Al", "09:25")
  add_and_seat(tab, "Joe", "Bo")
  wait(25m)
  for name in ["Pat", "Sam"] { tab.click("Arrived: {name}") }
  expect planned(tab, ["Sam", "Pat"]) == ["Al at 9:25 AM", "Bo at 9:28 AM"]
  expect suggested(tab) == ["Seat Sam"]
}

test "an appointment that changes to anyone in the form starts out with the barber it asked for" {
  tab = shop_of_al_and_bo()
  book(tab, "Sam", "Bo", "11:00")
  edit_card(tab, "Sam")
  tab.click(role(:radio, "Anyone"))
  tab.click("Save")
  expect planned(tab, ["Sam"]) == ["Bo at 11:00 AM"]
}

test "a late booking whose barber has gone home can take anyone, once told whom that delays" {
  set_time_limit(120s)
  tab = shop_of_al_and_bo()
  book(tab, "Pat", "Bo", "09:05")
  book(tab, "Kim", "Al", "09:15")
  tab.click("Arrived: Pat")
  for button in ["Shop", "Bo is in today", "Board"] { tab.click(button) }
  wait(6m)
  edit_card(tab, "Pat")
  tab.click(role(:radio, "Anyone"))
  expect outcome(tab) == "They'd sit down at 9:06 AM with Al. Delays Kim by 16 min."
  tab.click("Save")
  expect planned(tab, ["Pat", "Kim"]) == ["Al at 9:06 AM", "Al at 9:31 AM"]
}

test "a card only offers an appointment a saving that delays no other" {
  set_time_limit(120s)
  has_kim = each(true, false)
  tab = shop_of_al_and_bo()
  add_and_seat(tab, "Joe", "Al")
  book(tab, "Sam", "Al", "09:25")
  if has_kim { book(tab, "Kim", "Bo", "09:30") }
  wait(26m)
  expect planned(tab, ["Sam"]) == ["Al at 9:29 AM"] and tab.count(css(".costly")) == 0
  expect tab.texts(css(".offer"))
    == if has_kim { [] } else { ["Take anyone: 3 min sooner, with Bo"] }
}
