// When a chair suggests an appointment that has come in ahead of its time.
import test_tabs { BrowserTab, css, role, wait }
import ./page_helpers {
  add_and_seat, ask_to_seat, book, chairs, choose_from_menu, lane, plan_break, planned, set_hours,
  shop_of_al_and_bo, step_out, suggested, ticket, walk_in, wall_rows,
}

with test_tabs

fn comes_early(tab: BrowserTab, name: Str, barber: Str, time: Str) {
  book(tab, name, barber, time)
  tab.click("Arrived: {name}")
}

// The green buttons on the chairs, and then those on this customer's card.
fn green_buttons(tab: BrowserTab, name: Str) -> List<Text> {
  suggested(tab) + tab.texts(css(".ticket[aria-label='{name}'] .go"))
}

fn nobody_is_suggested(tab: BrowserTab) -> Bool { tab.count(css(".go")) == 0 }

test "someone who's early is suggested, and keeps their time until they sit down" {
  set_time_limit(120s)
  tab = shop_of_al_and_bo()
  book(tab, "Pat", "Al", "09:20")
  walk_in(tab, "Ann", "Al")
  expect planned(tab, ["Ann"]) == ["Al at 9:45 AM"] and nobody_is_suggested(tab)
  timeline = lane(tab, "Al")
  tab.click("Arrived: Pat")
  expect chairs(tab) == ["Pat is 20 min early", "Free"]
  expect green_buttons(tab, "Pat") == ["Seat Pat", "Seat"] and tab.count(css(".go")) == 2
  expect planned(tab, ["Pat", "Ann"]) == ["Al at 9:20 AM", "Al at 9:45 AM"]
  expect lane(tab, "Al") == timeline
  tab.click("Waiting room")
  expect wall_rows(tab)[0] == "9:20 AM Pat with Al Be back by 9:20 AM"
  tab.click("Board")

  tab.click("Seat Pat")
  expect chairs(tab) == ["With Pat", "Free"] and planned(tab, ["Ann"]) == ["Al at 9:25 AM"]
  tab.click("Undo")
  expect chairs(tab)[0] == "Pat is 20 min early" and suggested(tab) == ["Seat Pat"]
  expect planned(tab, ["Pat", "Ann"]) == ["Al at 9:20 AM", "Al at 9:45 AM"]
}

test "they aren't suggested while they're out, and at their time it's their turn" {
  set_time_limit(120s)
  tab = shop_of_al_and_bo()
  comes_early(tab, "Pat", "Al", "09:20")
  step_out(tab, "Pat", "09:15")
  expect chairs(tab)[0] == "Free until 9:20 AM" and nobody_is_suggested(tab)
  wait(5m)
  tab.click("Back: Pat")
  expect chairs(tab)[0] == "Pat is 15 min early"
  wait(14m)
  expect chairs(tab)[0] == "Pat is 1 min early"
  wait(1m)
  expect chairs(tab)[0] == "Chair is free" and suggested(tab) == ["Seat Pat"]
}

test "a walk-in who fits the gap goes before someone who's early" {
  set_time_limit(120s)
  tab = shop_of_al_and_bo()
  comes_early(tab, "Pat", "Al", "09:30")
  tab.click("Add walk-in")
  tab.type("Name", "Ann")
  expect tab.texts(css(".option"))[1] == "Al 9:00 AM No wait"
  tab.click(role(:radio, "Al"))
  tab.click("Add to the board")
  expect green_buttons(tab, "Pat") == ["Seat Ann"]
  tab.click("Seat Ann")
  wait(22m)
  tab.click("Done: Ann")
  expect chairs(tab)[0] == "Pat is 8 min early"
}

test "of several who are early, whoever is planned soonest comes first" {
  set_time_limit(120s)
  tab = shop_of_al_and_bo()
  comes_early(tab, "Pat", "Al", "10:30")
  comes_early(tab, "Kim", "Al", "09:30")
  expect green_buttons(tab, "Pat") == ["Seat Kim"]
  tab.click("Seat: Kim")
  expect chairs(tab)[0] == "With Kim"
  wait(25m)
  tab.click("Done: Kim")
  expect chairs(tab)[0] == "Pat is 1 h 5 min early"
}

test "someone who takes anyone is only suggested early for the barber they're planned with" {
  set_time_limit(120s)
  tab = shop_of_al_and_bo()
  add_and_seat(tab, "Joe", "Al")
  comes_early(tab, "Pat", "Anyone", "09:30")
  expect planned(tab, ["Pat"]) == ["Al at 9:30 AM"]
  expect chairs(tab) == ["With Joe", "Free"] and nobody_is_suggested(tab)
  wait(20m)
  tab.click("Done: Joe")
  expect chairs(tab) == ["Pat is 10 min early", "Free"] and suggested(tab) == ["Seat Pat"]

  // Both chairs are free, so the card's button asks which, as it does for any suggestion.
  tab.click("Seat: Pat")
  expect tab.texts(css("dialog .option small")) == ["Delays nobody.", "Delays nobody."]
}

test "nobody is suggested early before their barber's start, or from their finish" {
  set_time_limit(120s)
  tab = shop_of_al_and_bo()
  set_hours(tab, "Bo", start: "09:30")
  comes_early(tab, "Pat", "Bo", "09:45")
  expect chairs(tab)[1] == "Starts at 9:30 AM" and nobody_is_suggested(tab)
  wait(30m)
  expect chairs(tab)[1] == "Pat is 15 min early"
  set_hours(tab, "Bo", finish: "09:35")
  wait(5m)
  expect chairs(tab)[1] == "Finished at 9:35 AM" and nobody_is_suggested(tab)
}

test "once they've sat down, their time can be booked again" {
  set_time_limit(120s)
  tab = shop_of_al_and_bo()
  comes_early(tab, "Pat", "Al", "09:30")
  tab.click("Seat Pat")
  book(tab, "Kim", "Al", "09:30")
  expect planned(tab, ["Kim"]) == ["Al at 9:30 AM"]
}

test "if they're then sent back to waiting, whoever was booked into their time is delayed unasked" {
  set_time_limit(120s)
  tab = shop_of_al_and_bo()
  book(tab, "Pat", "Al", "09:30")
  expect tab.is_visible("Pat is booked for 9:30 AM.")
  tab.click("Arrived: Pat")
  tab.click("Seat Pat")
  book(tab, "Kim", "Al", "09:30")
  choose_from_menu(tab, "Pat", "Back to waiting")
  expect planned(tab, ["Pat"]) == ["Al at 9:30 AM"]
  expect ticket(tab, "Kim")[2..4]
    == ["Al at 9:55 AM Held until 9:40 AM", "25 min later than booked"]
}

test "seating someone early by hand doesn't name the break that it puts back" {
  set_time_limit(120s)
  tab = shop_of_al_and_bo()
  plan_break(tab, "Al", "09:10")
  comes_early(tab, "Pat", "Al", "10:00")
  expect chairs(tab)[0] == "Free until 9:10 AM"
  ask_to_seat(tab, "Pat")
  expect tab.texts(css(".option .words"))[0] == "Al Delays nobody."
  tab.click(css(".option", showing: "Al"))
  expect lane(tab, "Al") == ["Pat, 9:00 AM to 9:25 AM", "Break, 9:25 AM to 9:55 AM"]
}

test "a long name doesn't hide how early they are" {
  set_time_limit(120s)
  name = "Christopher Featherstonehaugh"
  tab = shop_of_al_and_bo()
  comes_early(tab, name, "Al", "10:45")
  expect chairs(tab)[0] == "{name} is 1 h 45 min early"
  for width in [360, 1280] {
    tab.resize(width, 800)
    shown = tab.bounding_box(css(".early .doing"))
    words = tab.bounding_box(css(".early .state"))
    expect words.x + words.width <= shown.x + shown.width
    expect words.y + words.height <= shown.y + shown.height + 1.0
    expect not tab.overflows_horizontally(css(".chairs li"))
  }
}

type Ahead = appointment | walk_in | rest

test "they're only suggested while they'd be done before whatever is planned ahead of them" {
  set_time_limit(120s)
  ahead = each(Ahead.all)
  tab = shop_of_al_and_bo()
  comes_early(tab, "Pat", "Al", "10:30")
  match ahead {
    :appointment => book(tab, "Kim", "Al", "09:25")
    :rest => plan_break(tab, "Al", "09:25")
    :walk_in => {
      walk_in(tab, "Ann", "Al")
      step_out(tab, "Ann", "09:25")
    }
  }

  expect chairs(tab)[0] == "Pat is 1 h 30 min early"
  wait(1m)
  expect chairs(tab)[0] == "Free until 9:25 AM" and nobody_is_suggested(tab)
}
