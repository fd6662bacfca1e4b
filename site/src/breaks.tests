import test_tabs { BrowserTab, css, open_tab, role, wait }
import ./page_helpers {
  ask_to_book, ask_to_seat, book, chairs, edit_card, lane, open_on, outcome, plan_break, planned,
  saved_day, set_hours, shop_of_al_and_bo, skip_ahead, suggested, ticket, walk_in,
}
import ./rules/days { busy_day, through_a_day }
import ./rules/fixtures { small_shop }
import ./rules/forecast { forecast }
import ./rules/sample { Sample }
import ./wording { barber_name, time_of_day }

with test_tabs

test "a break follows the cut that's under way, and says whom it delays" {
  tab = open_tab("/")
  tab.click(role(:button, "Break"))
  tab.type("Minutes", "5")
  expect outcome(tab) == "It would run from 10:54 AM to 10:59 AM. Delays Ben by 5 min."
  tab.click("Plan the break")
  expect tab.texts(css(".breaks li")) == ["Marco: 5 min at 10:54 AM", "Dee: 30 min at 12:00 PM"]
  expect lane(tab, "Marco")[1..3] == ["Break, 10:54 AM to 10:59 AM", "Ben, 10:59 AM to 11:29 AM"]
}

test "a break is started from the chair, and ends by itself or when it's cut short" {
  is_cut_short = each(false, true)
  tab = open_tab("/")
  tab.click(role(:button, "Break"))
  tab.click(role(:radio, "Yusuf"))
  tab.type("Minutes", "5")
  tab.click("Plan the break")
  tab.click("Start break")
  expect chairs(tab)[2] == "On a break until 10:45 AM"
  if is_cut_short { tab.click("End break") } else { skip_ahead(tab, 5) }
  expect tab.texts(css(".chairs button"))[2] == "Seat Sam"
}

// The break is fitted in ahead of both Pat and Kim, so Pat stays with Al although Bo is free.
test "starting a break in its planned minute makes no walk-in or appointment later" {
  set_time_limit(120s)
  (name, turn) = each(("Ann", "Bo at 9:30 AM"), ("Lee", "Bo at 9:50 AM"))
  tab = shop_of_al_and_bo()
  book(tab, "Pat", "Anyone", "09:00")
  book(tab, "Kim", "Al", "09:25")
  if name == "Lee" { book(tab, "Lee", "Anyone", "09:50") }
  for arrival in ["Pat", "Kim"] { tab.click("Arrived: {arrival}") }
  set_hours(tab, "Al", start: "10:00")
  plan_break(tab, "Al", "09:30")
  wait(30m)
  if name == "Ann" { walk_in(tab, "Ann", "Bo") }
  promised: List<Text> = ["Al at 10:00 AM", "Al at 10:25 AM", turn]
  expect planned(tab, ["Pat", "Kim", name]) == promised and suggested(tab)[0] == "Start break"
  tab.click("Start break")
  expect chairs(tab)[0] == "On a break until 10:00 AM"
  expect planned(tab, ["Pat", "Kim", name]) == promised
  wait(1m)
  tab.reload()
  expect planned(tab, ["Pat", "Kim"]) == promised[..2]
}

test "ending that break early lets whoever it held back move, and can delay another unasked" {
  set_time_limit(120s)
  tab = shop_of_al_and_bo()
  book(tab, "Pat", "Anyone", "09:00")
  book(tab, "Kim", "Al", "09:25")
  for arrival in ["Pat", "Kim"] { tab.click("Arrived: {arrival}") }
  set_hours(tab, "Al", start: "10:00")
  plan_break(tab, "Al", "09:30")
  wait(30m)
  walk_in(tab, "Ann", "Bo")
  tab.click("Start break")

  // The next button is in the same place, so a quicker press would count as a double click.
  wait(1s)
  tab.click("End break")
  expect planned(tab, ["Pat", "Ann", "Kim"]) == ["Bo at 9:30 AM", "Bo at 9:55 AM", "Al at 10:00 AM"]
}

test "seating someone by hand ends the barber's break, and their card counts down to the end" {
  set_time_limit(120s)
  tab = shop_of_al_and_bo()
  plan_break(tab, "Al", "09:00")
  expect chairs(tab)[0] == "Break is due"
  tab.click("Start break")
  walk_in(tab, "Ann", "Al")
  expect planned(tab, ["Ann"]) == ["Al at 9:30 AM"]
  ask_to_seat(tab, "Ann")
  expect tab.texts(css(".option .words"))[0] == "Al Ends the break. Delays nobody."
  tab.click(css(".option", showing: "Al"))
  expect lane(tab, "Al") == ["Ann, 9:00 AM to 9:25 AM"]
  wait(25m)
  expect ticket(tab, "Ann")[0] == "Finishing"
  wait(1m)
  expect ticket(tab, "Ann")[0] == "1 min over"
}

test "a break needs a length, and a time that's still to come" {
  tab = open_tab("/")
  tab.click(role(:button, "Break"))
  tab.type("Minutes", "0")
  tab.click("Plan the break")
  tab.type("Minutes", "20")
  tab.click("As soon as the chair is free")
  tab.type("Time", "09:00")
  tab.click("Plan the break")
  expect outcome(tab) == "That time has already passed."
  expect tab.count(css(".breaks li")) == 1
}

test "an open form plans no break for a barber whom another window has switched off" {
  set_time_limit(120s)
  desk = shop_of_al_and_bo()
  other = open_tab("/")
  desk.click(role(:button, "Break"))
  for button in ["Shop", "Al is in today"] { other.click(button) }
  expect outcome(desk) == "That barber isn't in today."
  desk.click("Plan the break")
  expect desk.count(css(".breaks li")) == 0
  desk.click(role(:radio, "Bo"))
  desk.click("Plan the break")
  expect desk.texts(css(".breaks li")) == ["Bo: 15 min at 9:00 AM"]
}

test "a canceled break leaves the forecast" {
  tab = open_tab("/")
  expect lane(tab, "Dee").last() == "Break, 12:00 PM to 12:30 PM"
  tab.click("Cancel Dee's break at 12:00 PM")
  expect lane(tab, "Dee").last() == "Theo, 11:15 AM to 11:30 AM"
}

test "a booking names the break that it would put back, and still fits" {
  tab = shop_of_al_and_bo()
  plan_break(tab, "Al", "12:00")
  ask_to_book(tab, "Sam", "Al", "11:50")
  expect tab.texts(css(".option")) == ["Anyone Fits", "Al Fits", "Bo Fits"]
  expect outcome(tab)
    == "They'd sit down at 11:50 AM with Al. Moves Al's break from 12:00 PM to 12:15 PM."
  tab.type("Time", "12:00")
  expect outcome(tab)
    == "They'd sit down at 12:00 PM with Al. Moves Al's break from 12:00 PM to 12:25 PM."
  tab.type("Time", "11:35")
  expect outcome(tab) == "They'd sit down at 11:35 AM with Al."
  expect tab.texts(css(".option"))[1] == "Al Fits"
  tab.type("Time", "12:05")
  expect outcome(tab) == "Al isn't free for that until 12:30 PM."
  expect tab.texts(css(".option"))[1] == "Al Doesn't fit"
}

test "an edit names a break only if it would be later than it is in the forecast" {
  tab = shop_of_al_and_bo()
  plan_break(tab, "Al", "12:00")
  book(tab, "Sam", "Al", "11:50")
  edit_card(tab, "Sam")
  tab.type("Name", "Sammy")
  expect outcome(tab) == "They'd sit down at 11:50 AM with Al."
  tab.type("Time", "11:55")
  expect outcome(tab)
    == "They'd sit down at 11:55 AM with Al. Moves Al's break from 12:15 PM to 12:20 PM."
  tab.type("Time", "11:40")
  expect outcome(tab) == "They'd sit down at 11:40 AM with Al."
}

test "a booking also names the break of the barber to whom it moves someone" {
  tab = shop_of_al_and_bo()
  for barber in ["Al", "Bo"] { plan_break(tab, barber, "12:00") }
  book(tab, "Pat", "Anyone", "11:40")
  ask_to_book(tab, "Sam", "Al", "11:50")
  expect outcome(tab).ends_with(
    "with Al. Moves Al's break from 12:05 PM to 12:15 PM. Moves Bo's break from 12:00 PM to 12:05 PM."
  )
}

// The generated days are all in the small hours.
fn clock(at: Int) -> Text { "{(at / 60 + 11) % 12 + 1}:{(at % 60).zero_pad(2)} AM" }

// A sentence for each break that's later on the board that the page has saved than on this one.
fn breaks_put_back(tab: BrowserTab, before: Sample) -> List<Text> {
  (old_slots, new_slots) =
    (forecast(before.shop, before.now), forecast(saved_day(tab).shop, before.now))
  before.shop.breaks.filter_map(rest => {
    from = (try old_slots.first_where(it => it.job == :rest(rest.id))).start
    to = (try new_slots.first_where(it => it.job == :rest(rest.id))).start
    name = barber_name(before.shop, rest.barber)
    if to > from { "Moves {name}'s break from {clock(from)} to {clock(to)}." } else { none }
  })
}

test "on any day, a booking or an edit puts back just the breaks that its form named" {
  set_time_limit(120s)
  var named = 0
  for seed in 0..6 {
    var day = Sample { shop: small_shop(), now: 0 }
    through_a_day(busy_day(seed), (shop, now) => { day = Sample { shop, now } })
    for barber in [1, 2, 1] { day.shop.plan_break(barber, day.now + 150, 10, day.now) }
    tab = open_on(day)
    booked = day.shop.cards.first_where(it => it.is_pending() and it.order.appointment is not none)
    for is_edit in [false, true] {
      if is_edit {
        edit_card(tab, booked?.order.name else continue)
      } else {
        ask_to_book(tab, "Kim", "Anyone", "00:00")
      }

      tab.type("Time", "{time_of_day(day.now + 115 + seed * 7)}"[..5])
      warning = outcome(tab)
      tab.click(css("dialog .primary"))
      sentences = breaks_put_back(tab, day)
      expect sentences.all(it => warning.contains(it))
      expect warning.split_text("break").list().size == sentences.size + 1
      named += sentences.size
      tab.click("Undo")
    }

    tab.close()
  }

  expect named >= 5
}
