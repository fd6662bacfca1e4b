// What "Take anyone" says that it would cost the others.
import test_tabs { BrowserTab, css, open_tab, wait }
import ./page_helpers { book, shop_of_al_and_bo, walk_in }

with test_tabs

// The button on a card, and then whom it says that it would delay.
fn offer(tab: BrowserTab, name: Str) -> List<Text> {
  tab.texts(css(".ticket[aria-label='{name}'] :is(.offer, .cost)"))
}

fn is_green(tab: BrowserTab, name: Str) -> Bool {
  tab.count(css(".ticket[aria-label='{name}'] .offer:not(.costly)")) == 1
}

test "an offer names the walk-ins whom it would delay, and one press takes it" {
  tab = open_tab("/")
  expect offer(tab, "Ben")
    == ["Take anyone: 9 min sooner, with Dee", "Delays Jay by 20 min and Theo by 10 min."]
  expect offer(tab, "Omar") == ["Take anyone: 45 min sooner, with Dee", "Delays Theo by 10 min."]
  expect not is_green(tab, "Ben") and not is_green(tab, "Omar")
  tab.click("Take anyone: 9 min sooner, with Dee")
  expect tab.texts(css(".waiting .alarm"))
    == ["20 min later than quoted", "10 min later than quoted"]
}

test "an offer on a booked card names the appointment that it would make late" {
  tab = shop_of_al_and_bo()
  walk_in(tab, "Pat", "Al")
  tab.click("Seat Pat")
  book(tab, "Sam", "Al", "09:25")
  book(tab, "Kim", "Bo", "09:30")
  wait(26m)
  expect offer(tab, "Sam") == ["Take anyone: 3 min sooner, with Bo", "Delays Kim by 21 min."]
  expect not is_green(tab, "Sam")
}

test "an offer that delays nobody is green, and names no delay" {
  tab = shop_of_al_and_bo()
  for name in ["Pat", "Sam"] { walk_in(tab, name, "Al") }
  expect offer(tab, "Sam") == ["Take anyone: 25 min sooner, with Bo"] and is_green(tab, "Sam")
}

test "an offer names everyone whom it would delay, however many" {
  tab = shop_of_al_and_bo()
  for name in ["Pat", "Sam"] { walk_in(tab, name, "Al") }
  for name in ["A", "B", "C", "D", "E"] { walk_in(tab, name, "Bo") }
  expect offer(tab, "Sam").last()
    == "Delays A by 25 min, B by 25 min, C by 25 min, D by 25 min, and E by 25 min."
}
