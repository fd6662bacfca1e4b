// A look at the sample, while other windows show the shop.
import test_tabs { BrowserTab, css, open_tab, wait }
import ./page_helpers { names_in, shop_of_al_and_bo, walk_in }

with test_tabs

fn names_on_the_wall(tab: BrowserTab) -> List<Text> { tab.texts(css(".turns .who b")) }

fn is_on_sample(tab: BrowserTab) -> Bool { tab.is_visible("This is a sample Saturday.") }

fn look_at_sample(tab: BrowserTab) {
  tab.click("Shop")
  tab.click("Show the sample Saturday")
}

test "the wall keeps the shop while the desk looks at the sample, and so does a new window" {
  desk = shop_of_al_and_bo()
  walk_in(desk, "Pat", "Anyone")
  wall = open_tab("/")
  wall.click("Waiting room")
  look_at_sample(desk)
  desk.click("+5 min")
  expect is_on_sample(desk) and desk.texts(css(".clock")) == ["10:45 AM"]
  expect names_on_the_wall(wall) == ["Pat"] and not is_on_sample(wall)
  wall.reload()
  expect names_on_the_wall(wall) == ["Pat"] and not is_on_sample(wall)
  expect names_in(open_tab("/"), "waiting") == ["Pat"]
  desk.reload()
  expect not is_on_sample(desk)
}

test "every window shares the sample, until one of them first opens the shop" {
  (desk, wall) = (open_tab("/"), open_tab("/"))
  desk.click("+5 min")
  expect wall.texts(css(".clock")) == ["10:45 AM"]
  desk.click("Use it for my shop")
  expect not is_on_sample(desk) and not is_on_sample(wall)
}

// Every button that changes the sample, by way of each screen, and then the way back.
const presses: List<Text> = [
  "Board", "Seat: Sam", "+5 min", "Undo", "Redo", "Waiting room", "Play the day", "Pause",
  "Start over", "Use it for my shop",
]

fn shown(tab: BrowserTab) -> (Text, Bool, Bool) {
  (tab.screen(), tab.is_disabled("Undo"), tab.is_disabled("Redo"))
}

test "nothing that's done with the sample changes another window, whatever that has open" {
  set_time_limit(120s)
  other = shop_of_al_and_bo()
  other.click(each("Board", "Waiting room", "Shop", "Add walk-in"))
  before = shown(other)
  desk = open_tab("/")
  look_at_sample(desk)
  expect shown(other) == before
  for label in presses {
    desk.click(label)
    wait(400ms)
    expect shown(other) == before
  }
}

test "a window goes on looking at the sample when another stops" {
  (desk, back_room) = (shop_of_al_and_bo(), open_tab("/"))
  for tab in [desk, back_room] { look_at_sample(tab) }
  desk.click("Use it for my shop")
  expect is_on_sample(back_room) and not is_on_sample(desk)
}

test "a look at the sample that an earlier version saved is over once the page is reloaded" {
  tab = shop_of_al_and_bo()
  tab.store(:local, "shows-sample", "true")
  tab.reload()
  expect not is_on_sample(tab)
}
