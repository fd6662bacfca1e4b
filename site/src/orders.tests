import test_tabs { css, open_tab, role }
import ./page_helpers { edit_card, lane, names_in, outcome, ticket }

with test_tabs

test "a walk-in is quoted for each barber, and gets the time that was quoted" {
  tab = open_tab("/")
  tab.click("Add walk-in")
  expect tab.texts(css(".option")) == [
    "Anyone 11:30 AM 50 min",
    "Marco 12:30 PM 1 h 50 min",
    "Dee 11:30 AM 50 min",
    "Yusuf 12:10 PM 1 h 30 min",
  ]
  tab.type("Name", "  Ann ")
  tab.click(role(:radio, "Marco"))
  expect outcome(tab)
    == "They'd sit down at 12:30 PM with Marco. Taking anyone would be 1 h sooner."
  tab.click("Add to the board")
  expect tab.is_visible("Ann: about 1 h 50 min. Be back by 12:30 PM.")
  expect lane(tab, "Marco").last() == "Ann, 12:30 PM to 1:00 PM"
}

test "README.md's example runs as it's shown" {
  tab = open_tab("/")
  tab.click("Start over")
  expect tab.is_visible("How long will it be?") and tab.texts(css(".clock")) == ["10:40 AM"]
  expect tab.texts(css(".quotes li"))[0] == "Haircut 50 min"
  tab.click("Add walk-in")
  tab.type("Name", "Ann")
  expect tab.texts(css(".option"))[..2] == ["Anyone 11:30 AM 50 min", "Marco 12:30 PM 1 h 50 min"]
  tab.click(role(:radio, "Marco"))
  expect outcome(tab)
    == "They'd sit down at 12:30 PM with Marco. Taking anyone would be 1 h sooner."
  tab.click("Add to the board")
  expect tab.is_visible("Ann: about 1 h 50 min. Be back by 12:30 PM.")
  tab.click("Take anyone: 1 h sooner, with Dee")
  expect ticket(tab, "Ann")[2] == "Dee at 11:30 AM Be back by 11:30 AM"
}

test "a barber can't stay chosen for a service that they don't offer" {
  tab = open_tab("/")
  tab.click("Skin fade 50 min")
  tab.click(role(:radio, "Dee"))
  tab.click(role(:radio, "Hot shave"))
  expect tab.is_disabled(role(:radio, "Dee")) and tab.is_checked(role(:radio, "Anyone"))
}

test "a blank name adds nobody, and a canceled form is forgotten" {
  tab = open_tab("/")
  tab.click("Add walk-in")
  tab.type("Name", "   ")
  tab.click("Add to the board")
  expect tab.is_visible("Enter a name.")
  tab.type("Name", "Ann")
  tab.click("Cancel")
  tab.click("Add walk-in")
  expect tab.value("Name") == "" and names_in(tab, "waiting").size == 5
}

test "an appointment that clashes is refused, and one that fits says whom it delays" {
  tab = open_tab("/")
  tab.click("Book")
  tab.type("Name", "Kim")
  tab.click(role(:radio, "Marco"))
  expect tab.texts(css(".option"))
    == ["Anyone Fits", "Marco Doesn't fit", "Dee Fits", "Yusuf Doesn't fit"]
  tab.type("Time", "11:10")
  expect outcome(tab) == "That would run into Mr. Okafor's appointment."
  tab.type("Time", "11:45")
  tab.click("Add to the board")
  expect outcome(tab) == "Marco isn't free for that until 12:00 PM."
  tab.type("Time", "12:00")
  expect outcome(tab) == "They'd sit down at 12:00 PM with Marco. Delays Omar by 30 min."
  tab.click("Add to the board")
  expect names_in(tab, "booked") == ["Mr. Okafor", "Felix", "Kim"]
  expect ticket(tab, "Omar").has("30 min later than quoted")
}

test "an appointment who arrives early waits for their own time" {
  tab = open_tab("/")
  tab.click("Arrived: Felix")
  expect names_in(tab, "waiting").has("Felix")
  expect ticket(tab, "Felix")[2] == "Yusuf at 11:45 AM Be back by 11:45 AM"
}

test "an edited card keeps its place" {
  tab = open_tab("/")
  edit_card(tab, "Omar")
  tab.type("Name", "Omar K")
  tab.click(role(:radio, "Beard trim"))
  tab.click(role(:radio, "Anyone"))
  tab.click("Save")
  expect names_in(tab, "waiting") == ["Ben", "Jay", "Omar K", "Sam", "Theo"]
  expect tab.texts(css(".chairs button"))[2] == "Seat Omar K"
}
