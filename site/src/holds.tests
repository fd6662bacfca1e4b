// What the card and the wall say about how long an appointment is held.
import test_tabs { BrowserTab, css, wait }
import ./page_helpers {
  add_and_seat, book, set_hours, shop_of_al_and_bo, step_out, ticket, wall_rows,
}

with test_tabs

// Reads each customer's row in the Waiting room, and goes back to the Board.
fn look_at_wall_rows(tab: BrowserTab) -> List<Text> {
  tab.click("Waiting room")
  rows = wall_rows(tab)
  tab.click("Board")
  rows
}

// Pat is booked with Bo at 9:15, and Bo won't be in until 10:00.
fn shop_with_pat_before_bo() -> BrowserTab {
  tab = shop_of_al_and_bo()
  book(tab, "Pat", "Bo", "09:15")
  set_hours(tab, "Bo", start: "10:00")
  tab
}

test "an appointment that's planned for after its hold is told of the hold, which still ends" {
  set_time_limit(120s)
  tab = shop_with_pat_before_bo()
  expect ticket(tab, "Pat")[2] == "Bo at 10:00 AM Held until 9:25 AM"
  expect look_at_wall_rows(tab)
    == ["10:00 AM Pat with Bo Be here by 9:25 AM 45 min sooner with anyone"]
  wait(26m)
  expect ticket(tab, "Pat").last() == "Held until 9:25 AM. They'll rejoin at the end of the line."
  expect look_at_wall_rows(tab) == []
}

test "stepping out holds it for longer, and then only the agreed time is shown" {
  set_time_limit(120s)
  tab = shop_with_pat_before_bo()
  wait(16m)
  step_out(tab, "Pat", "10:00")
  wait(10m)
  expect ticket(tab, "Pat")[2] == "Bo at 10:00 AM Due back by 10:00 AM"
  expect look_at_wall_rows(tab) == ["10:00 AM Pat with Bo Be back by 10:00 AM"]
}

test "the hold isn't shown to someone whose turn is within it, or who has arrived" {
  set_time_limit(120s)
  tab = shop_of_al_and_bo()
  book(tab, "Pat", "Al", "09:15")
  book(tab, "Kim", "Bo", "09:14")
  add_and_seat(tab, "Joe", "Al")
  add_and_seat(tab, "Sam", "Bo")
  expect ticket(tab, "Pat")[2] == "Al at 9:25 AM"
  expect ticket(tab, "Kim")[2] == "Bo at 9:25 AM Held until 9:24 AM"
  expect look_at_wall_rows(tab)
    == ["9:25 AM Pat with Al Appointment", "9:25 AM Kim with Bo Be here by 9:24 AM"]
  tab.click("Arrived: Kim")
  expect ticket(tab, "Kim")[2] == "Bo at 9:25 AM Be back by 9:25 AM"
  expect look_at_wall_rows(tab)[1] == "9:25 AM Kim with Bo Be back by 9:25 AM"
}

test "someone who's out is shown the hold once their return time has passed" {
  set_time_limit(120s)
  tab = shop_with_pat_before_bo()
  step_out(tab, "Pat", "09:05")
  wait(5m)
  expect ticket(tab, "Pat")[2] == "Bo at 10:00 AM Due back by 9:05 AM"
  expect look_at_wall_rows(tab)[0].contains("Be back by 9:05 AM")
  wait(1m)
  expect ticket(tab, "Pat")[2] == "Bo at 10:00 AM Held until 9:25 AM"
  expect look_at_wall_rows(tab)[0].contains("Be here by 9:25 AM")
}
