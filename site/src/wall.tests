import test_tabs { BrowserTab, css, open_tab }
import ./page_helpers { skip_ahead }

with test_tabs

fn wall_tab() -> BrowserTab {
  tab = open_tab("/")
  tab.click("Waiting room")
  tab
}

test "the wall lists customers in the order in which they'll sit down" {
  tab = wall_tab()
  expect tab.texts(css(".turns li")) == [
    "Now Sam with Yusuf Take a seat",
    "10:45 AM Jay with Dee Be back by 10:45 AM",
    "10:54 AM Ben with Marco Be back by 10:50 AM 9 min sooner with anyone",
    "10:55 AM Tom with Yusuf Be back by 10:55 AM",
    "11:15 AM Theo with Dee Be back by 11:15 AM",
    "11:30 AM Mr. Okafor with Marco Appointment",
    "11:45 AM Felix with Yusuf Appointment",
    "12:00 PM Omar with Marco Be back by 12:00 PM 45 min sooner with anyone",
  ]
  expect tab.texts(css(".menu li"))[2..4] == ["Beard trim 45 min", "Hot shave 1 h 30 min"]
}

test "the wall follows the desk's window, and calls anyone who has lost their place" {
  (wall, desk) = (wall_tab(), open_tab("/"))
  desk.click("Seat: Sam")
  skip_ahead(desk, 20)
  expect wall.count(css(".turns li")) == 6
  wall.reload()
  expect wall.is_visible("Tom: please see us at the desk.")
}
