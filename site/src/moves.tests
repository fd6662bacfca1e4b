import test_tabs { BrowserTab, css, open_tab, role }
import ./page_helpers { chairs, names_in, skip_ahead, ticket }

with test_tabs

fn drag(tab: BrowserTab, name: Str, column: Str) {
  tab.drag(css(".ticket h3", text: name), css(".column.{column} .cards"))
}

fn tall_tab() -> BrowserTab {
  tab = open_tab("/")
  tab.resize(1280, 1300)
  tab
}

test "a card is dragged through stepped out, waiting, the chair and done" {
  tab = tall_tab()
  drag(tab, "Sam", "stepped_out")
  tab.click("Hold their place")
  expect names_in(tab, "stepped_out") == ["Sam", "Tom"]
  drag(tab, "Sam", "waiting")
  expect names_in(tab, "waiting") == ["Ben", "Jay", "Omar", "Sam", "Theo"]
  drag(tab, "Sam", "in_chair")
  expect chairs(tab)[2] == "With Sam"
  drag(tab, "Sam", "done")
  expect names_in(tab, "done")[0] == "Sam"
}

test "a drag that skips the chair, jumps the line or reopens a cut is refused, with a reason" {
  tab = tall_tab()
  drag(tab, "Ben", "done")
  expect tab.is_visible("Only someone who's in the chair can be done.")
  tab.drag(css(".ticket h3", text: "Theo"), css(".ticket h3", text: "Ben"))
  expect tab.is_visible("The line keeps the order in which people came in.")
  drag(tab, "Walt", "in_chair")
  expect tab.is_visible("That cut is done. Use Undo if it was a mistake.")
  expect names_in(tab, "waiting") == ["Ben", "Jay", "Omar", "Sam", "Theo"]
}

test "a drop whose dialog is dismissed leaves the card where it was" {
  tab = tall_tab()
  drag(tab, "Ben", "stepped_out")
  expect tab.count(role(:dialog)) == 1
  tab.press("escape")
  expect names_in(tab, "stepped_out") == ["Tom"] and tab.count(role(:dialog)) == 0
}

test "seating out of turn shows the cost first" {
  tab = open_tab("/")
  tab.click("More for Theo")
  tab.click("Seat with…")
  expect tab.texts(css(".option .words")) == [
    "Marco Doesn't offer this service.",
    "Dee Has someone in the chair.",
    "Yusuf Delays Sam by 35 min.",
  ]
  tab.click(css(".option:enabled"))
  expect ticket(tab, "Sam")[2] == "Dee at 11:15 AM Be back by 11:15 AM"
}

test "stepping out starts from the time to be back, and shows what a later one costs" {
  tab = open_tab("/")
  tab.click("Step out: Ben")
  expect tab.texts(css(".outcome"))
    == ["Their place is held until 10:50 AM. They'd sit down at 10:54 AM with Marco."]
  tab.type("Back by", "11:10")
  expect tab.texts(css(".outcome"))
    == ["Their place is held until 11:10 AM. They'd sit down at 12:00 PM with Marco."]
  tab.type("Back by", "10:30")
  tab.click("Hold their place")
  expect tab.texts(css(".outcome")) == ["That time has already passed."]
  expect names_in(tab, "stepped_out") == ["Tom"]
}

test "someone who's back in time keeps their place, and someone who's late goes last" {
  minutes = each(15, 20)
  tab = open_tab("/")
  skip_ahead(tab, minutes)
  tab.click("Back: Tom")
  expect names_in(tab, "waiting").find("Tom") == if minutes == 15 { 0 } else { 5 }
  expect tab.is_visible("Tom was late, and is now at the end of the line.") == (minutes == 20)
}

test "a customer who was seated by mistake goes back to their place" {
  tab = open_tab("/")
  tab.click("Seat: Sam")
  tab.click("More for Sam")
  tab.click("Back to waiting")
  expect names_in(tab, "waiting") == ["Ben", "Jay", "Omar", "Sam", "Theo"]
}

test "when someone leaves, those behind move up" {
  tab = open_tab("/")
  tab.click("More for Ben")
  tab.click("Remove from the board")
  expect ticket(tab, "Omar")[0] == "in 14 min"
}
