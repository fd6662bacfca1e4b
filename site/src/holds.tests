// What the card and the wall say about how long an appointment is held.
import test_tabs { BrowserTab, css, wait }
import ./page_helpers { book, seat_by_hand, set_hours, shop_of_al_and_bo, ticket }

with test_tabs

fn on_the_wall(tab: BrowserTab) -> List<Text> {
  tab.click("Waiting room")
  rows = tab.texts(css(".turns li"))
  tab.click("Board")
  rows
}

// Pat is booked with Bo at 9:15, and Bo won't be in until 10:00.
fn shop_with_pat_before_bo() -> BrowserTab {
  tab = shop_of_al_and_bo()
  book(tab, "Pat", "Bo", "09:15")
  set_hours(tab, "Bo", start: "10:00")
  tab
}

test "an appointment that's planned for after its hold is told of the hold, which still ends" {
  set_time_limit(120s)
  tab = shop_with_pat_before_bo()
  expect ticket(tab, "Pat")[2] == "Bo at 10:00 AM Held until 9:25 AM"
  expect on_the_wall(tab) == ["10:00 AM Pat with Bo Be here by 9:25 AM 45 min sooner with anyone"]
  wait(26m)
  expect ticket(tab, "Pat").last() == "Held until 9:25 AM. They'll rejoin at the end of the line."
  expect on_the_wall(tab) == []
}

test "stepping out holds it for longer, and then only the agreed time is shown" {
  set_time_limit(120s)
  tab = shop_with_pat_before_bo()
  wait(16m)
  tab.click("More for Pat")
  tab.click("Step out…")
  tab.type("Back by", "10:00")
  tab.click("Hold their place")
  wait(10m)
  expect ticket(tab, "Pat")[2] == "Bo at 10:00 AM Due back by 10:00 AM"
  expect on_the_wall(tab) == ["10:00 AM Pat with Bo Be back by 10:00 AM"]
}

test "the hold isn't shown to someone whose turn is within it, or who has arrived" {
  set_time_limit(120s)
  tab = shop_of_al_and_bo()
  book(tab, "Pat", "Al", "09:15")
  book(tab, "Kim", "Bo", "09:14")
  seat_by_hand(tab, "Joe", "Al")
  seat_by_hand(tab, "Sam", "Bo")
  expect ticket(tab, "Pat")[2] == "Al at 9:25 AM"
  expect ticket(tab, "Kim")[2] == "Bo at 9:25 AM Held until 9:24 AM"
  expect on_the_wall(tab)
    == ["9:25 AM Pat with Al Appointment", "9:25 AM Kim with Bo Be here by 9:24 AM"]
  tab.click("Arrived: Kim")
  expect ticket(tab, "Kim")[2] == "Bo at 9:25 AM Be back by 9:25 AM"
  expect on_the_wall(tab)[1] == "9:25 AM Kim with Bo Be back by 9:25 AM"
}

test "someone who's out is shown the hold once their return time has passed" {
  set_time_limit(120s)
  tab = shop_with_pat_before_bo()
  tab.click("More for Pat")
  tab.click("Step out…")
  tab.type("Back by", "09:05")
  tab.click("Hold their place")
  wait(5m)
  expect ticket(tab, "Pat")[2] == "Bo at 10:00 AM Due back by 9:05 AM"
  expect on_the_wall(tab)[0].contains("Be back by 9:05 AM")
  wait(1m)
  expect ticket(tab, "Pat")[2] == "Bo at 10:00 AM Held until 9:25 AM"
  expect on_the_wall(tab)[0].contains("Be here by 9:25 AM")
}
