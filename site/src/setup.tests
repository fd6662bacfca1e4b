import test_tabs { BrowserTab, css, open_tab }
import ./page_helpers { chairs, edit_card, lane, shop_of_al_and_bo, ticket, walk_in }

with test_tabs

fn shop_tab() -> BrowserTab {
  tab = open_tab("/")
  tab.click("Shop")
  tab
}

test "the table has each barber's latest cuts, and the time that's planned from them" {
  expect shop_tab().texts(css("tbody tr", showing: "Dee"))
    == ["Dee Haircut 20, 19, 20, 20 25 20", "Dee Skin fade 30, 28, 30 35 30"]
}

test "a service that's taken from a barber is planned with another" {
  tab = shop_tab()
  tab.click("Yusuf offers Beard trim")
  tab.click("Board")
  expect ticket(tab, "Sam")[2] == "Dee at 11:15 AM Be back by 11:15 AM"
}

test "when a barber goes home, whoever wanted them is flagged, and can choose again" {
  tab = shop_tab()
  tab.click("Yusuf is in today")
  tab.click("Board")
  expect ticket(tab, "Tom").last() == "No barber who's in matches this card. Edit it to get a time."
  edit_card(tab, "Tom")
  tab.click("Anyone")
  tab.click("Save")
  expect lane(tab, "Marco")[1] == "Tom, 10:55 AM to 11:25 AM"
}

test "a change that's refused leaves its control as it was" {
  tab = shop_tab()
  tab.click("Marco is in today")
  expect tab.is_visible("Finish the cut that's in the chair first.")
  expect tab.is_checked("Marco is in today")
  tab.type("Dee's name", "marco")
  tab.press("enter")
  expect tab.value("Dee's name") == "Dee"
}

test "a new barber takes their share of the line" {
  tab = shop_tab()
  tab.type("New barber", "Ola")
  tab.click("Add barber")
  tab.click("Board")
  expect lane(tab, "Ola")[0] == "Jay, 10:40 AM to 11:15 AM"
}

test "a new time on the menu changes the plan, and a new service gets a quote" {
  tab = shop_tab()
  tab.type("Minutes for Beard trim", "12")
  tab.type("New service", "Line-up")
  tab.type("Minutes for the new service", "5")
  tab.click("Add service")
  tab.click("Board")
  expect lane(tab, "Yusuf")[0] == "Sam, 10:40 AM to 10:52 AM"
  expect tab.texts(css(".quotes li")).last() == "Line-up 44 min"
}

test "a barber or a service is only removed if no card needs it, and a new name reaches the cards" {
  set_time_limit(120s)
  tab = shop_of_al_and_bo()
  walk_in(tab, "Ann", "Al")
  tab.click("Shop")
  for needed in ["Al", "Haircut"] {
    // Each refusal has to bring a notice of its own.
    tab.reload()
    tab.click("Remove {needed}")
    expect tab.is_visible("A customer on the board still needs that.")
  }

  tab.click("Remove Bo")
  tab.click("Remove Hot shave")
  tab.type("Al's name", "Alf")
  tab.press("enter")
  tab.click("Board")
  expect chairs(tab).size == 1
  expect ticket(tab, "Ann")[1..] == ["Haircut, wants Alf", "Alf at 9:00 AM"]
  expect tab.texts(css(".quotes li"))
    == ["Haircut 25 min", "Skin fade 25 min", "Beard trim 25 min", "Kid's cut 25 min"]
}
