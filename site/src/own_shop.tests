// The page's clock starts just after 9:00 in UTC.
import test_tabs { BrowserTab, css, open_blank_tab, open_tab, role, wait }
import ./page_helpers { book, chairs, edit_card, names_in, ticket, walk_in }

with test_tabs

fn shop_with_one_barber() -> BrowserTab {
  tab = open_tab("/")
  tab.click("Use it for my shop")
  tab.type("New barber", "Gus")
  tab.click("Add barber")
  tab.click("Board")
  tab
}

test "a new shop is empty, and asks for a barber before a customer" {
  tab = open_tab("/")
  tab.click("Use it for my shop")
  tab.click("Board")
  expect tab.is_visible("No barber is in, so there are no waits to quote.")
  expect tab.count(css(".hint")) == 5
  tab.click("Add walk-in")
  expect tab.is_visible("No barber is in to do that. See the Shop tab.")
}

test "the waits count down by the real clock, and the next quote uses the pace that was timed" {
  tab = shop_with_one_barber()
  for name in ["Ann", "Bob"] { walk_in(tab, name, "Anyone") }
  expect tab.is_visible("Ann can sit down now with Gus.")
  tab.click("Seat Ann")
  expect ticket(tab, "Bob")[0] == "in 25 min"
  wait(15m)
  expect ticket(tab, "Bob")[0] == "in 10 min"
  tab.click("Done: Ann")
  expect tab.texts(css(".quotes li"))[0] == "Haircut 20 min"
}

test "the clock is in the shop's own time zone" {
  tab = open_blank_tab()
  tab.set_time_zone("Asia/Kolkata")
  tab.visit("/")
  tab.click("Use it for my shop")
  expect tab.texts(css(".clock")) == ["2:30 PM"]
}

test "a look at the sample, and a reload, leave the shop's own board alone" {
  tab = shop_with_one_barber()
  walk_in(tab, "Ann", "Anyone")
  tab.click("Shop")
  tab.click("Show the sample Saturday")
  expect tab.is_disabled("Undo")
  tab.click("+5 min")
  tab.click("Use it for my shop")
  expect tab.is_disabled("Undo")
  tab.reload()
  expect names_in(tab, "waiting") == ["Ann"]
}

test "the next morning, the board offers to clear what was left" {
  tab = shop_with_one_barber()
  walk_in(tab, "Ann", "Anyone")
  tab.click("Seat Ann")
  expect not tab.is_visible("Start a new day")
  tab.close()
  wait(24h)
  morning = open_tab("/")
  morning.click("Start a new day")
  expect chairs(morning) == ["Free"] and not morning.is_visible("Start a new day")
}

test "a new day keeps yesterday's no-show, once they've been booked for today" {
  tab = shop_with_one_barber()
  walk_in(tab, "Ann", "Anyone")
  book(tab, "Sam", "Gus", "15:00")
  tab.close()
  wait(24h)
  morning = open_tab("/")
  edit_card(morning, "Sam")
  morning.type("Time", "11:00")
  morning.click("Save")
  morning.click("Start a new day")
  expect names_in(morning, "booked") == ["Sam"] and names_in(morning, "waiting").is_empty()
}

test "a save that can't be read is reported" {
  tab = shop_with_one_barber()
  tab.store(:local, "shop", "\{")
  tab.reload()
  expect tab.has_text(role(:alert), "couldn't be read")
}

test "the first card of the day can be dropped on an empty column" {
  tab = shop_with_one_barber()
  walk_in(tab, "Ann", "Anyone")
  for column in ["in_chair", "done"] {
    tab.drag(css(".ticket h3"), css(".column.{column} .pile"))
    expect names_in(tab, column) == ["Ann"]
  }
}
