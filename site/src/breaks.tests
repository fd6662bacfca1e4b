import test_tabs { css, open_tab, role }
import ./page_helpers { chairs, lane, skip_ahead, ticket }

with test_tabs

test "a break follows the cut that's under way, and says whom it delays" {
  tab = open_tab("/")
  tab.click(role(:button, "Break"))
  tab.type("Minutes", "5")
  expect tab.texts(css(".outcome"))
    == ["It would run from 10:54 AM to 10:59 AM. Delays Ben by 5 min."]
  tab.click("Plan the break")
  expect tab.texts(css(".breaks li")) == ["Marco: 5 min at 10:54 AM", "Dee: 30 min at 12:00 PM"]
  expect lane(tab, "Marco")[1..3] == ["Break, 10:54 AM to 10:59 AM", "Ben, 10:59 AM to 11:29 AM"]
}

test "a break is started from the chair, and ends by itself or when it's cut short" {
  is_cut_short = each(false, true)
  tab = open_tab("/")
  tab.click(role(:button, "Break"))
  tab.click(role(:radio, "Yusuf"))
  tab.type("Minutes", "5")
  tab.click("Plan the break")
  tab.click("Start break")
  expect chairs(tab)[2] == "On a break until 10:45 AM"
  if is_cut_short { tab.click("End break") } else { skip_ahead(tab, 5) }
  expect tab.texts(css(".chairs button"))[2] == "Seat Sam"
}

test "a break needs a length, and a time that's still to come" {
  tab = open_tab("/")
  tab.click(role(:button, "Break"))
  tab.type("Minutes", "0")
  tab.click("Plan the break")
  tab.type("Minutes", "20")
  tab.click("As soon as the chair is free")
  tab.type("Time", "09:00")
  tab.click("Plan the break")
  expect tab.texts(css(".outcome")) == ["That time has already passed."]
  expect tab.count(css(".breaks li")) == 1
}

test "a canceled break leaves the forecast" {
  tab = open_tab("/")
  expect lane(tab, "Dee").last() == "Break, 12:00 PM to 12:30 PM"
  tab.click("Cancel Dee's break at 12:00 PM")
  expect lane(tab, "Dee").last() == "Theo, 11:15 AM to 11:30 AM"
}
