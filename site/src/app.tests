import test_tabs { css, open_tab, wait }
import ./page_helpers { chairs, lane, names_in, skip_ahead }

with test_tabs

test "the sample opens with a quote for each service" {
  tab = open_tab("/")
  expect tab.texts(css(".quotes li")) == [
    "Haircut 50 min",
    "Skin fade 50 min",
    "Beard trim 45 min",
    "Hot shave 1 h 30 min",
    "Kid's cut 45 min",
  ]
}

test "a lane lists its barber's work in order of time" {
  expect lane(open_tab("/"), "Marco") == [
    "Andre, 10:40 AM to 10:54 AM",
    "Ben, 10:54 AM to 11:24 AM",
    "Mr. Okafor, 11:30 AM to 12:00 PM",
    "Omar, 12:00 PM to 12:30 PM",
  ]
}

test "a block is drawn between the marks for its start and its end" {
  tab = open_tab("/")
  block = tab.bounding_box(css(".block[aria-label^='Mr. Okafor']"))
  expect (block.x - tab.bounding_box(css(".mark", text: "11:30 AM")).x).abs() < 1.0
  expect (block.x + block.width - tab.bounding_box(css(".mark", text: "12:00 PM")).x).abs() < 1.0
}

test "each chair offers its next move" {
  tab = open_tab("/")
  expect chairs(tab) == ["With Andre", "With Luis", "Chair is free"]
  tab.click(css(".chairs button", text: "Seat Sam"))
  tab.click(css(".chairs [aria-label='Done with Luis']"))
  expect tab.texts(css(".chairs button")) == ["Done", "Seat Jay", "Done"]
}

test "a double click on Done doesn't also seat the next customer" {
  tab = open_tab("/")
  tab.double_click(css(".chairs [aria-label='Done with Luis']"))
  expect chairs(tab)[1] == "Chair is free"
}

test "a free chair is kept for the customer who's due back" {
  tab = open_tab("/")
  skip_ahead(tab, 10)
  expect chairs(tab)[2] == "Free until 10:55 AM"
  skip_ahead(tab, 5)
  expect chairs(tab)[2] == "Held for Tom until 10:55 AM"
}

test "the day plays until it's paused, waits for a dialog, and is undone in one step" {
  tab = open_tab("/")
  tab.click("Play the day")
  wait(2100ms)
  expect tab.texts(css(".clock")) == ["10:45 AM"] and chairs(tab)[2] == "With Sam"
  tab.click("Add walk-in")
  wait(5s)
  tab.click("Cancel")
  tab.click("Pause")
  wait(5s)
  expect tab.texts(css(".clock")) == ["10:45 AM"]
  tab.click("Undo")
  expect tab.texts(css(".clock")) == ["10:40 AM"]
}

test "a walk-in can be added, and taken back, from the keyboard" {
  tab = open_tab("/")
  tab.press("n")
  expect tab.is_focused("Name") and tab.value("Name") == ""
  tab.type("Name", "Nab")
  tab.press("enter")
  expect names_in(tab, "waiting").last() == "Nab"
  tab.press("ctrl+z")
  expect names_in(tab, "waiting").last() == "Theo"
  tab.press("?")
  expect tab.is_visible("How the board decides")
}

test "the timeline marks who's in a chair, out or booked" {
  tab = open_tab("/")
  expect tab.texts(css(".block.cutting b")) == ["Andre", "Luis"]
  expect tab.texts(css(".block.away b")) == ["Tom"]
  expect tab.texts(css(".block.booked b")) == ["Mr. Okafor", "Felix"]
}

test "the timeline reaches as far as the last appointment" {
  tab = open_tab("/")
  tab.click("Book")
  tab.type("Name", "Kim")
  tab.type("Time", "15:00")
  tab.click("Add to the board")
  expect tab.texts(css(".mark")).last() == "3:00 PM"
}
