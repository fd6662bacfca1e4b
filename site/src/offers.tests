// What "Take anyone" says that it would cost the others.
import test_tabs { BrowserTab, css, open_tab, wait }
import ./page_helpers {
  ask_to_seat, book, choose_from_menu, in_a_sentence, open_on, put_back_since, shop_of_al_and_bo,
  walk_in,
}
import ./rules/days { busy_day, through_a_day }
import ./rules/fixtures { small_shop }
import ./rules/sample { Sample }

with test_tabs

// The button on a card, and then whom it says that it would delay.
fn offer(tab: BrowserTab, name: Str) -> List<Text> {
  tab.texts(css(".ticket[aria-label='{name}'] :is(.offer, .cost)"))
}

fn is_green(tab: BrowserTab, name: Str) -> Bool {
  tab.count(css(".ticket[aria-label='{name}'] .offer:not(.costly)")) == 1
}

test "an offer names the walk-ins whom it would delay, and one press takes it" {
  tab = open_tab("/")
  expect offer(tab, "Ben")
    == ["Take anyone: 9 min sooner, with Dee", "Delays Jay by 20 min and Theo by 10 min."]
  expect offer(tab, "Omar") == ["Take anyone: 45 min sooner, with Dee", "Delays Theo by 10 min."]
  expect not is_green(tab, "Ben") and not is_green(tab, "Omar")
  tab.click("Take anyone: 9 min sooner, with Dee")
  expect tab.texts(css(".waiting .alarm"))
    == ["20 min later than quoted", "10 min later than quoted"]
}

test "an offer on a booked card names the walk-in whom it would delay" {
  set_time_limit(120s)
  tab = shop_of_al_and_bo()
  walk_in(tab, "Pat", "Al")
  tab.click("Seat Pat")
  book(tab, "Sam", "Al", "09:25")
  walk_in(tab, "Kim", "Bo")
  wait(26m)
  expect offer(tab, "Sam") == ["Take anyone: 3 min sooner, with Bo", "Delays Kim by 25 min."]
  expect not is_green(tab, "Sam")
}

test "an offer that delays nobody is green, and names no delay" {
  tab = shop_of_al_and_bo()
  for name in ["Pat", "Sam"] { walk_in(tab, name, "Al") }
  expect offer(tab, "Sam") == ["Take anyone: 25 min sooner, with Bo"] and is_green(tab, "Sam")
}

test "an offer names everyone whom it would delay, however many" {
  tab = shop_of_al_and_bo()
  for name in ["Pat", "Sam"] { walk_in(tab, name, "Al") }
  for name in ["A", "B", "C", "D", "E"] { walk_in(tab, name, "Bo") }
  expect offer(tab, "Sam").last()
    == "Delays A by 25 min, B by 25 min, C by 25 min, D by 25 min, and E by 25 min."
}

test "a card can leave the line while it has an offer" {
  tab = open_tab("/")
  choose_from_menu(tab, "Omar", "Remove from the board")
  ask_to_seat(tab, "Ben")
  tab.click(css(".option:enabled"))

  // Ben has taken the chair that Tom wants.
  expect tab.texts(css(".ticket:has(.offer) h3")) == ["Tom"] and tab.count(css(".ticket")) == 12
}

test "the waiting room only has a saving in green if it delays nobody" {
  tab = shop_of_al_and_bo()
  for name in ["Pat", "Sam"] { walk_in(tab, name, "Al") }
  wall = open_tab("/")
  wall.click("Waiting room")
  expect wall.texts(css(".turns small:not(.costly)")) == ["25 min sooner with anyone"]
  walk_in(tab, "Kim", "Bo")
  expect wall.texts(css(".turns li:has(small.costly)"))
    == ["9:25 AM Sam with Al Be back by 9:25 AM 25 min sooner with anyone"]
}

test "on any day, an offer delays just those whom its card named" {
  set_time_limit(120s)
  var day = Sample { shop: small_shop(), now: 0 }
  through_a_day(busy_day(each(0..12)), (shop, now) => { day = Sample { shop, now } })
  tab = open_on(day)
  names = tab.texts(css(".ticket:has(.offer) h3"))
  expect not names.is_empty()
  for name in names {
    (warning, was_green) = (offer(tab, name)[1..] + [], is_green(tab, name))
    tab.click(css(".ticket[aria-label='{name}'] .offer"))
    delayed = put_back_since(tab, day)
    expect warning == if delayed.is_empty() { [] } else { ["Delays {in_a_sentence(delayed)}."] }
    expect was_green == delayed.is_empty()
    tab.click("Undo")
  }
}
