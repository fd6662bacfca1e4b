// What the board quotes, takes and shows when the barbers have hours.
import test_tabs { BrowserTab, css, open_tab, role, wait }
import ./page_helpers {
  add_and_seat, ask_for_hours, ask_to_book, book, chairs, edit_card, outcome, planned, seat_with,
  set_hours, set_shop_hours, shop_of_al_and_bo, suggested, ticket, walk_in,
}

with test_tabs

// Opens the form for a walk-in's haircut, and returns what it says of each barber.
fn ask_to_walk_in(tab: BrowserTab) -> List<Text> {
  tab.click("Add walk-in")
  tab.type("Name", "Eve")
  tab.texts(css(".option"))
}

test "walk-ins are turned away at closing time, unless they're quick or a finish is moved" {
  set_time_limit(120s)
  tab = shop_of_al_and_bo()
  set_shop_hours(tab, "", "10:00")
  for name in ["A", "B", "C", "D"] { walk_in(tab, name, "Anyone") }
  expect planned(tab, ["A", "B", "C", "D"])
    == ["Al at 9:00 AM", "Bo at 9:00 AM", "Al at 9:25 AM", "Bo at 9:25 AM"]
  quotes: List<Text> = ["Haircut No time today", "Skin fade No time today", "Beard trim 50 min"]
  expect tab.texts(css(".quotes li"))[..3] == quotes
  tab.click("Waiting room")
  expect tab.texts(css(".menu li"))[..3] == quotes
  tab.click("Board")

  expect ask_to_walk_in(tab) == ["Anyone No time today", "Al No time today", "Bo No time today"]
  tab.click("Add to the board")
  expect tab.is_visible("There's no time for that today.") and tab.count(css(".ticket")) == 4
  tab.click(role(:radio, "Al"))
  expect outcome(tab) == "That would end at 10:15 AM, and Al finishes at 10:00 AM."
  tab.click(role(:radio, "Beard trim"))
  tab.click(role(:radio, "Anyone"))
  tab.click("Add to the board")
  set_hours(tab, "Bo", finish: "10:15")
  walk_in(tab, "Fay", "Anyone")
  expect planned(tab, ["Eve", "Fay"]) == ["Al at 9:50 AM", "Bo at 9:50 AM"]
}

test "the shop's hours come back each week, and a barber's own are for today only" {
  set_time_limit(120s)
  tab = shop_of_al_and_bo()
  set_shop_hours(tab, "09:30", "09:30")
  expect tab.is_visible("The finish has to be later than the start.")
  set_hours(tab, "Al", start: "11:00")
  second = open_tab("/")
  tab.reload()
  for window in [tab, second] {
    expect ask_to_walk_in(window)[1..] == ["Al 11:00 AM 2 h", "Bo 9:30 AM 30 min"]
    window.close()
  }

  wait(24h)
  next_day = open_tab("/")
  expect ask_to_walk_in(next_day)[1..] == ["Al 9:00 AM No wait", "Bo 9:00 AM No wait"]
  next_day.close()
  wait(144h)
  expect ask_to_walk_in(open_tab("/"))[1..] == ["Al 9:30 AM 30 min", "Bo 9:30 AM 30 min"]
}

test "a booking only fits within hours, and if it keeps no barber later" {
  set_time_limit(120s)
  tab = shop_of_al_and_bo()
  set_hours(tab, "Al", finish: "10:00")
  ask_to_book(tab, "Kim", "Al", "09:35")
  expect tab.texts(css(".option")) == ["Anyone Fits", "Al Fits", "Bo Fits"]
  tab.type("Time", "09:36")
  expect tab.texts(css(".option")) == ["Anyone Fits", "Al Doesn't fit", "Bo Fits"]
  expect outcome(tab) == "That would end at 10:01 AM, and Al finishes at 10:00 AM."
  tab.click(role(:radio, "Anyone"))
  tab.click("Add to the board")
  expect planned(tab, ["Kim"]) == ["Bo at 9:36 AM"]

  for name in ["Ann", "Ben"] { walk_in(tab, name, "Al") }
  book(tab, "Sam", "Al", "09:35")
  expect tab.texts(css(".option"))[1] == "Al Doesn't fit" and planned(tab, ["Sam"]).is_empty()
  expect outcome(tab) == "That doesn't fit, since Ben would keep Al until 10:25 AM."
}

// Pat takes anyone at 11:00, and Sam wants Al at 11:30. Then Al's finish becomes 10:30.
fn al_leaves_early(has_kim: Bool) -> BrowserTab {
  tab = shop_of_al_and_bo()
  book(tab, "Pat", "Anyone", "11:00")
  book(tab, "Sam", "Al", "11:30")
  if has_kim { book(tab, "Kim", "Bo", "11:00") }
  ask_for_hours(tab, "Al", finish: "10:30")
  expect outcome(tab) == "Delays nobody. Keeps Al until 11:55 AM."
  tab.click("Save")
  tab
}

test "when a barber leaves early, whoever takes anyone moves, and whoever wants them keeps a time" {
  set_time_limit(120s)
  tab = al_leaves_early(false)
  expect planned(tab, ["Pat", "Sam"]) == ["Bo at 11:00 AM", "Al at 11:30 AM"]
  expect tab.texts(css(".alarm")) == ["Ends 1 h 25 min after Al finishes"]
  expect ticket(tab, "Sam").last() == "Ends 1 h 25 min after Al finishes"
  edit_card(tab, "Sam")
  expect tab.texts(css(".option")) == ["Anyone Fits", "Al After hours", "Bo Fits"]
  tab.click(role(:radio, "Anyone"))
  tab.click("Save")
  expect planned(tab, ["Pat", "Sam"]) == ["Bo at 11:00 AM", "Bo at 11:30 AM"]
}

test "but they stay if the other barber is booked then" {
  set_time_limit(120s)
  expect planned(al_leaves_early(true), ["Pat", "Kim"]) == ["Al at 11:00 AM", "Bo at 11:00 AM"]
}

test "nobody is planned, suggested or booked before their barber's start, but can be seated" {
  set_time_limit(120s)
  tab = shop_of_al_and_bo()
  set_hours(tab, "Bo", start: "09:30")
  add_and_seat(tab, "Joe", "Al")
  for name in ["Ann", "Ben"] { walk_in(tab, name, "Anyone") }
  expect planned(tab, ["Ann", "Ben"]) == ["Al at 9:25 AM", "Bo at 9:30 AM"]
  expect chairs(tab) == ["With Joe", "Starts at 9:30 AM"] and suggested(tab).is_empty()
  ask_to_book(tab, "Kim", "Bo", "09:15")
  expect tab.texts(css(".option"))[2] == "Bo Doesn't fit"
  tab.click("Cancel")
  seat_with(tab, "Ben", "Bo")
  expect chairs(tab) == ["With Joe", "With Ben"]
}

test "someone who's on the board keeps a time when the shop runs late, and their card says so" {
  set_time_limit(120s)
  tab = shop_of_al_and_bo()
  set_hours(tab, "Al", finish: "09:50")
  add_and_seat(tab, "Joe", "Al")
  walk_in(tab, "Ann", "Al")
  expect planned(tab, ["Ann"]) == ["Al at 9:25 AM"] and tab.count(css(".alarm")) == 0
  wait(26m)
  expect planned(tab, ["Ann"]) == ["Al at 9:29 AM"]
  expect ticket(tab, "Ann").has("Ends 4 min after Al finishes")
  tab.click("Done: Joe")
  expect suggested(tab) == ["Seat Ann"]
  tab.click("Seat Ann")
  expect chairs(tab)[0] == "With Ann"
    and ticket(tab, "Ann").last() == "Ends 2 min after Al finishes"
  wait(24m)
  tab.click("Done: Ann")
  expect chairs(tab) == ["Finished at 9:50 AM", "Free"]
}

test "someone who takes anyone gets the gap that runs least past a finish" {
  set_time_limit(120s)
  tab = shop_of_al_and_bo()
  set_hours(tab, "Al", finish: "09:50")
  set_hours(tab, "Bo", finish: "10:30")
  add_and_seat(tab, "Joe", "Al")
  tab.click("Add walk-in")
  tab.type("Name", "Kim")
  tab.click(role(:radio, "Skin fade"))
  tab.click("Add to the board")
  tab.click("Seat Kim")
  walk_in(tab, "Ann", "Anyone")
  expect planned(tab, ["Ann"]) == ["Al at 9:25 AM"]
  wait(26m)
  expect planned(tab, ["Ann"]) == ["Bo at 9:35 AM"]
  set_hours(tab, "Bo", finish: "09:55")
  expect planned(tab, ["Ann"]) == ["Al at 9:29 AM"]
}

test "a lane is shaded up to its barber's start, and from their finish" {
  tab = shop_of_al_and_bo()
  expect tab.count(css(".off-hours")) == 0
  set_hours(tab, "Bo", start: "09:30", finish: "10:30")
  expect tab.count(css(".off-hours")) == 2
  lane = tab.bounding_box(css(".lane[aria-label^='Bo']"))
  before = tab.bounding_box(css(".lane[aria-label^='Bo'] .before"))
  after = tab.bounding_box(css(".lane[aria-label^='Bo'] .after"))
  edges = [before.x, before.x + before.width, after.x, after.x + after.width]
  expect edges.map(x => ((x - lane.x) * 120.0 / lane.width).round()) == [0.0, 30.0, 90.0, 120.0]
}
