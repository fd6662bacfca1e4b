// Dragging with a finger, on a tablet at the counter and on a phone.
import test_tabs { BrowserTab, becomes_true, css, open_blank_tab, role, wait }
import ./page_helpers { chairs, names_in }

with test_tabs

const line: List<Text> = ["Ben", "Jay", "Omar", "Sam", "Theo"]

fn touch_screen(width: Int, height: Int) -> BrowserTab {
  tab = open_blank_tab()
  tab.add_touch_screen()
  tab.resize(width, height)
  tab.visit("/")
  tab
}

fn tablet() -> BrowserTab { touch_screen(1024, 1366) }

fn put_finger_on(tab: BrowserTab, name: Str) {
  tab.finger_down(css(".ticket h3", text: name), 5.0, 5.0)
}

// A finger lifts a card by resting on it.
fn lift(tab: BrowserTab, name: Str) {
  put_finger_on(tab, name)
  wait(1s)
}

fn slide_to(tab: BrowserTab, column: Str) {
  tab.finger_move(css(".column.{column} .pile"), 60.0, 20.0)
  wait(300ms)
}

fn drag(tab: BrowserTab, name: Str, column: Str) {
  lift(tab, name)
  slide_to(tab, column)
  tab.finger_up()
  wait(1s)
}

fn is_untouched(tab: BrowserTab) -> Bool {
  names_in(tab, "waiting") == line and tab.is_disabled("Undo") and tab.count(role(:dialog)) == 0
}

test "a finger drags a card through stepped out, waiting, the chair and done" {
  tab = tablet()
  drag(tab, "Sam", "stepped_out")
  tab.tap("Hold their place")
  expect names_in(tab, "stepped_out") == ["Sam", "Tom"]
  drag(tab, "Sam", "waiting")
  expect names_in(tab, "waiting") == line
  drag(tab, "Sam", "in_chair")
  expect chairs(tab)[2] == "With Sam"
  drag(tab, "Sam", "done")
  expect names_in(tab, "done")[0] == "Sam"
}

test "a finger can't jump the line, or skip the chair" {
  tab = tablet()
  drag(tab, "Theo", "waiting")
  expect tab.is_visible("The line keeps the order in which people came in.")
  drag(tab, "Ben", "done")
  expect tab.is_visible("Only someone who's in the chair can be done.")
  expect is_untouched(tab)
}

test "a swipe that starts on a card moves nothing" {
  tab = tablet()
  put_finger_on(tab, "Sam")
  slide_to(tab, "in_chair")
  tab.finger_up()
  expect is_untouched(tab)
}

test "a drag that's interrupted, as by a call, moves nothing, and the next one works" {
  tab = tablet()
  lift(tab, "Sam")
  slide_to(tab, "in_chair")
  tab.cancel_touch()
  wait(1s)
  expect is_untouched(tab)
  drag(tab, "Sam", "in_chair")
  expect chairs(tab)[2] == "With Sam"
}

test "a finger that lingers on a card's button presses it" {
  tab = tablet()
  tab.finger_down("Seat: Sam", 5.0, 5.0)
  wait(400ms)
  tab.finger_up()
  expect chairs(tab)[2] == "With Sam"
}

test "a card that another window seats in the middle of a drag isn't seated again" {
  (tab, other) = (tablet(), tablet())
  lift(tab, "Sam")
  slide_to(tab, "in_chair")
  other.tap("Seat: Sam")
  tab.finger_up()
  wait(1s)
  expect names_in(tab, "in_chair") == ["Andre", "Luis", "Sam"]
  expect tab.is_disabled("Undo") and tab.count(role(:dialog)) == 0
}

test "on a phone, a card that's held at the bottom of the screen scrolls down to the chairs" {
  tab = touch_screen(390, 800)
  lift(tab, "Sam")
  page = css("html")
  tab.finger_move(page, 200.0, 790.0 - tab.bounding_box(page).y)
  pile = css(".column.in_chair .pile")
  expect tab.bounding_box(pile).y > 800.0
  expect becomes_true(10s, () => tab.bounding_box(pile).y < 600.0)
  slide_to(tab, "in_chair")
  tab.finger_up()
  expect chairs(tab)[2] == "With Sam"
}
