import test_tabs { BrowserTab, css, open_tab, role }
import ./page_helpers {
  ask_for_new_time, ask_to_seat, chairs, choose_from_menu, names_in, outcome, skip_ahead, ticket,
}

with test_tabs

fn drag(tab: BrowserTab, name: Str, column: Str) {
  tab.drag(css(".ticket h3", text: name), css(".column.{column} .cards"))
}

fn tall_tab() -> BrowserTab {
  tab = open_tab("/")
  tab.resize(1280, 1300)
  tab
}

test "a card is dragged through stepped out, waiting, the chair and done" {
  tab = tall_tab()
  drag(tab, "Sam", "stepped_out")
  tab.click("Hold their place")
  expect names_in(tab, "stepped_out") == ["Sam", "Tom"]
  drag(tab, "Sam", "waiting")
  expect names_in(tab, "waiting") == ["Ben", "Jay", "Omar", "Sam", "Theo"]
  drag(tab, "Sam", "in_chair")
  expect chairs(tab)[2] == "With Sam"
  drag(tab, "Sam", "done")
  expect names_in(tab, "done")[0] == "Sam"
}

test "a drag that skips the chair, jumps the line or reopens a cut is refused, with a reason" {
  tab = tall_tab()
  drag(tab, "Ben", "done")
  expect tab.is_visible("Only someone who's in the chair can be done.")
  tab.drag(css(".ticket h3", text: "Theo"), css(".ticket h3", text: "Ben"))
  expect tab.is_visible("The line keeps the order in which people came in.")
  drag(tab, "Walt", "in_chair")
  expect tab.is_visible("That cut is done. Use Undo if it was a mistake.")
  expect names_in(tab, "waiting") == ["Ben", "Jay", "Omar", "Sam", "Theo"]
}

test "a drop whose dialog is dismissed leaves the card where it was" {
  tab = tall_tab()
  drag(tab, "Ben", "stepped_out")
  expect tab.count(role(:dialog)) == 1
  tab.press("escape")
  expect names_in(tab, "stepped_out") == ["Tom"] and tab.count(role(:dialog)) == 0
}

test "seating out of turn shows the cost first" {
  tab = open_tab("/")
  ask_to_seat(tab, "Theo")
  expect tab.texts(css(".option .words")) == [
    "Marco Doesn't offer this service.",
    "Dee Has someone in the chair.",
    "Yusuf Delays Sam by 35 min.",
  ]
  tab.click(css(".option:enabled"))
  expect ticket(tab, "Sam")[2] == "Dee at 11:15 AM Be back by 11:15 AM"
}

test "stepping out starts from the time to be back, and shows what a later one costs" {
  tab = open_tab("/")
  tab.click("Step out: Ben")
  expect outcome(tab)
    == "Their place is held until 10:50 AM. They'd sit down at 10:54 AM with Marco."
  tab.type("Back by", "11:10")
  expect outcome(tab)
    == "Their place is held until 11:10 AM. They'd sit down at 12:00 PM with Marco."
  tab.type("Back by", "10:30")
  tab.click("Hold their place")
  expect outcome(tab) == "That time has already passed."
  expect names_in(tab, "stepped_out") == ["Tom"]
}

test "someone who's back in time keeps their place, and someone who's late goes last" {
  minutes = each(15, 20)
  tab = open_tab("/")
  skip_ahead(tab, minutes)
  tab.click("Back: Tom")
  expect names_in(tab, "waiting").find("Tom") == if minutes == 15 { 0 } else { 5 }
  expect tab.is_visible("Tom was late, and is now at the end of the line.") == (minutes == 20)
}

test "a customer who was seated by mistake goes back to their place" {
  tab = open_tab("/")
  tab.click("Seat: Sam")
  choose_from_menu(tab, "Sam", "Back to waiting")
  expect names_in(tab, "waiting") == ["Ben", "Jay", "Omar", "Sam", "Theo"]
}

test "when someone leaves, those behind move up" {
  tab = open_tab("/")
  choose_from_menu(tab, "Ben", "Remove from the board")
  expect ticket(tab, "Omar")[0] == "in 14 min"
}

test "a drag that's canceled with Escape moves nothing" {
  tab = tall_tab()
  tab.point_at(css(".ticket h3", text: "Sam"), 5.0, 5.0)
  tab.pointer_down()
  tab.point_at(css(".column.in_chair .cards"), 60.0, 20.0)
  tab.press("escape")
  tab.pointer_up()
  expect names_in(tab, "in_chair") == ["Andre", "Luis"] and tab.is_disabled("Undo")
}

test "when two barbers are free for a customer who'll take anyone, the board asks which" {
  tab = open_tab("/")
  for name in ["Andre", "Luis"] { tab.click("Done: {name}") }
  tab.click("Seat: Jay")
  expect tab.texts(css(".option .words"))[..2]
    == ["Marco Delays Ben by 1 h 20 min and Omar by 30 min.", "Dee Delays nobody."]
}

test "a missed appointment frees its slot, and joins the line if they turn up" {
  tab = open_tab("/")
  skip_ahead(tab, 60)
  expect ticket(tab, "Mr. Okafor")[2] == "Marco at 11:43 AM Held until 11:40 AM"
  skip_ahead(tab, 5)
  expect ticket(tab, "Mr. Okafor").last()
    == "Held until 11:40 AM. They'll rejoin at the end of the line."
  tab.click("Arrived: Mr. Okafor")
  expect names_in(tab, "waiting").last() == "Mr. Okafor"
  expect ticket(tab, "Mr. Okafor")[1] == "Hot shave, wants Marco"
}

test "a new time that's agreed in time keeps the place" {
  tab = open_tab("/")
  ask_for_new_time(tab, "Tom")
  expect tab.value("Back by") == "10:55"
  tab.click("In 30 min")
  tab.click("Hold their place")
  skip_ahead(tab, 30)
  tab.click("Back: Tom")
  expect names_in(tab, "waiting")[0] == "Tom"
}

test "stepping out past one's turn says whom that holds up" {
  tab = open_tab("/")
  tab.click("Step out: Jay")
  tab.click("In 10 min")
  expect outcome(tab).ends_with("10:50 AM with Dee. Delays Theo by 5 min.")
}
