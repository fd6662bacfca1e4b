import json
import test_tabs { BoundingBox, BrowserTab, css, open_tab, wait }
import ./page_helpers {
  book, choose_from_menu, open_on, set_shop_hours, shop_of_al_and_bo, skip_ahead, walk_in,
  wall_rows,
}
import ./rules/card { Order }
import ./rules/fixtures { al, bo, haircut, join, small_shop }
import ./rules/sample { Sample, saturday }
import ./rules/team { Name }

with test_tabs

fn wall_tab() -> BrowserTab {
  tab = open_tab("/")
  tab.click("Waiting room")
  tab
}

test "the wall lists customers in the order in which they'll sit down" {
  tab = wall_tab()
  expect wall_rows(tab) == [
    "Now Sam with Yusuf Take a seat",
    "10:45 AM Jay with Dee Be back by 10:45 AM",
    "10:54 AM Ben with Marco Be back by 10:50 AM 9 min sooner with anyone",
    "10:55 AM Tom with Yusuf Be back by 10:55 AM",
    "11:15 AM Theo with Dee Be back by 11:15 AM",
    "11:30 AM Mr. Okafor with Marco Appointment",
    "11:45 AM Felix with Yusuf Appointment",
    "12:00 PM Omar with Marco Be back by 12:00 PM 45 min sooner with anyone",
  ]
  expect tab.texts(css(".menu li"))[2..4] == ["Beard trim 45 min", "Hot shave 1 h 30 min"]
}

test "the wall follows the desk's window, and calls anyone who has lost their place" {
  (wall, desk) = (wall_tab(), open_tab("/"))
  desk.click("Seat: Sam")
  skip_ahead(desk, 20)
  expect wall.count(css(".turns li")) == 6
  wall.reload()
  expect wall.is_visible("Tom: please see us at the desk.")
}

fn greeting(tab: BrowserTab) -> List<Text> { tab.texts(css("[aria-label='Coming up'] .note")) }

test "an empty wall only says to come in while there's time for some service" {
  set_time_limit(120s)
  tab = shop_of_al_and_bo()
  set_shop_hours(tab, "", "09:15")
  tab.click("Waiting room")
  wait(5m)
  expect tab.texts(css(".menu li")).filter(it => not it.ends_with("No time today"))
    == ["Beard trim No wait"]
  expect greeting(tab) == ["Nobody is waiting. Come on in."]
  wait(1m)
  expect tab.texts(css(".menu b")) == List.filled(5, "No time today")
  expect greeting(tab) == ["Nobody is waiting."]
}

test "nor does it say so when no barber is in" {
  tab = open_tab("/")
  tab.click("Use it for my shop")
  tab.click("Waiting room")
  expect greeting(tab) == ["Nobody is waiting."]
}

test "someone whose barber has gone home is still waiting, but a no-show isn't" {
  set_time_limit(120s)
  desk = shop_of_al_and_bo()
  wall = wall_tab()
  walk_in(desk, "Ann", "Al")
  for button in ["Shop", "Al is in today", "Board"] { desk.click(button) }
  expect greeting(wall) == ["Ann: please see us at the desk."]
  choose_from_menu(desk, "Ann", "Remove from the board")
  book(desk, "Pat", "Bo", "09:05")
  wait(16m)
  expect greeting(wall) == ["Nobody is waiting. Come on in.", "Pat: please see us at the desk."]
}

test "no-shows can crowd someone who's waiting out of the call to the desk" {
  set_time_limit(120s)
  desk = shop_of_al_and_bo()
  book(desk, "Pat", "Al", "09:05")
  book(desk, "Kim", "Bo", "09:05")
  book(desk, "Lee", "Al", "09:30")
  book(desk, "Sam", "Bo", "09:30")
  wait(45m)
  walk_in(desk, "Ann", "Al")
  for button in ["Shop", "Al is in today", "Board"] { desk.click(button) }
  wall = wall_tab()
  expect greeting(wall) == ["Pat, Kim, Lee, and 2 others: please see us at the desk."]
  choose_from_menu(desk, "Pat", "Remove from the board")
  expect greeting(wall) == ["Kim, Lee, Sam, and Ann: please see us at the desk."]
}

type Customer = waiting | arrived | out | late_back | booked | no_show | in_chair | done
type Upset = no_upset | gone_home | not_offered | all_gone_home | closed

// It's minute 30, and the only customer wanted Al.
fn day_with(customer: Customer, upset: Upset) -> Sample {
  var shop = small_shop()
  booked = match customer {
    :arrived | :booked => some(40)
    :no_show => some(5)
    else => none
  }

  id = join(edit shop, haircut, wanted: al, booked: booked)
  match customer {
    :arrived => shop.wait(id, 0)
    :out => shop.step_out(id, 40, 0)
    :late_back => shop.step_out(id, 5, 0)
    :in_chair | :done => shop.seat(id, bo, 0)
    :waiting | :booked | :no_show => {}
  }

  if customer is :done { shop.finish(id, 30) }
  if upset is :gone_home | :all_gone_home { shop.set_in(al, false) }
  if upset is :all_gone_home and customer is not :in_chair { shop.set_in(bo, false) }
  if upset is :not_offered { shop.set_offer(al, haircut, false) }
  if upset is :closed { shop.set_shop_hours(0, none, 20) }
  Sample { shop, now: 30 }
}

test "whoever is on the board, the wall says nobody is waiting just when none is, or is coming up" {
  set_time_limit(120s)
  tab = wall_tab()
  for customer in Customer.all {
    for upset in Upset.all {
      tab.store(:local, "sample", json.encode(day_with(customer, upset)))
      is_coming = customer is :out | :booked and upset is :no_upset | :closed
      is_empty = customer is not :waiting | :arrived and not is_coming
      words = greeting(tab).join(" ")
      expect words.contains("Nobody is waiting.") == is_empty
      if not is_empty { expect not words.contains("Come on in.") }
    }
  }
}

fn named(text: Str) -> Name { Name.of(text) else panic("that's no name") }

// The sample has eight who are waiting. The rest all want Marco, and so come last.
fn saturday_with(waiting: Int) -> Sample {
  var day = saturday()
  for number in 9..=waiting {
    day.shop.add(Order { name: named("Guest {number}"), service: 1, wanted: 1 }, day.now)
  }

  day
}

fn wall_of(day: Sample, width: Int = 1920, height: Int = 1080) -> BrowserTab {
  tab = open_on(day)
  tab.resize(width, height)
  tab.click("Waiting room")
  tab
}

fn bottom_of(tab: BrowserTab, selector: Str) -> F64 {
  tab.bounding_boxes(css(selector)).map(box => box.y + box.height).max() else 0.0
}

test "a screen on the wall shows twenty customers, with no scrolling" {
  tab = wall_of(saturday_with(20))
  rows = wall_rows(tab)
  expect rows.size == 20 and tab.texts(css(".more")).is_empty()
  expect rows[19] == "6:00 PM Guest 20 with Marco Be back by 6:00 PM 6 h 30 min sooner with anyone"
  expect tab.count(css(".menu li")) == 5
  expect bottom_of(tab, "html, .wall li") <= 1080.0
}

test "with more than twenty, the wall shows the soonest and counts the rest" {
  tab = wall_of(saturday_with(23))
  names = tab.texts(css(".who b"))
  expect names.size == 20 and names[0] == "Sam" and names[19] == "Guest 20"
  expect tab.texts(css(".more")) == ["and 3 more"]
  expect bottom_of(tab, "html, .wall li, .more") <= 1080.0
}

test "a phone lists everyone, and scrolls" {
  tab = wall_of(saturday_with(23), width: 390, height: 800)
  expect wall_rows(tab).size == 23 and tab.texts(css(".more")).is_empty()
  expect bottom_of(tab, "html") > bottom_of(tab, ".turns li")
}

// Adds all else that takes up room: long names, a long menu that there's no time for, a notice and
// a call to the desk.
fn crowded(take day: Sample) -> Sample {
  day.shop.rename_barber(1, "Marco Antonio de los Santos Jr")
  for number in 1..=7 {
    day.shop.add_service(named("Haircut, beard and hot towel {number}"), 45)
  }

  for place, card in day.shop.cards.filter(it => it.is_pending()) {
    name = if place % 2 == 0 { "W".repeat(30) } else { "Christopher Featherstonehaugh" }
    day.shop.amend(card.id, Order { ..card.order, name: named(name) }, day.now)
  }

  day.shop.set_shop_hours(0, none, 12 * 60)
  yesterday = day.now - 24 * 60
  day.shop.add(Order { name: "Missed", service: 1, appointment: yesterday }, yesterday)
  day
}

// The browser rounds boxes to parts of a pixel.
fn holds(outer: BoundingBox, inner: BoundingBox) -> Bool {
  inner.x >= outer.x - 1.0
    and inner.y >= outer.y - 1.0
    and inner.x + inner.width <= outer.x + outer.width + 1.0
    and inner.y + inner.height <= outer.y + outer.height + 1.0
}

test "whatever is on the wall is whole, in view and clear of the rest" {
  waiting = each(8, 9, 12, 13, 16, 20, 21, 40)
  is_crowded = each(false, true)

  // A browser's own bars can take the top of the screen.
  height = each(1080, 950)
  day = saturday_with(waiting)
  tab = wall_of(if is_crowded { crowded(day) } else { day }, height: height)
  expect wall_rows(tab).size == min(waiting, 20)
  expect tab.texts(css(".more")) == if waiting > 20 { ["and {waiting - 20} more"] } else { [] }
  expect tab.texts(css(".menu li")).size == if is_crowded { 12 } else { 5 }
  expect bottom_of(tab, "html, .wall") <= F64(height)
  expect not tab.overflows_horizontally(css("html, .wall li, .wall li > *"))

  wall = tab.bounding_box(css(".wall"))
  lines = tab.bounding_boxes(css(".wall :is(h2, li, p)"))
  for at, line in lines {
    expect holds(wall, line) and not lines[..at].any(other => other.overlaps(line))
  }

  for words in tab.bounding_boxes(css(".wall li *")) {
    expect lines.any(line => holds(line, words))
    if height == 1080 and not is_crowded { expect words.height >= 26.0 }
  }
}
