// The opening hours on the Shop tab.
import test_tabs { css, open_tab, role }
import time
import ./page_helpers { erase_parts, set_shop_hours, shop_of_al_and_bo, today_field }

with test_tabs

test "the shop's hours are saved, shared, undone and cleared" {
  desk = shop_of_al_and_bo()
  other = open_tab("/")
  other.click("Shop")
  set_shop_hours(desk, "09:30", "")
  expect desk.texts(css(".quotes li"))[0] == "Haircut 30 min"
  expect other.value(today_field("opens")) == "09:30"
  desk.click("Undo")
  expect desk.texts(css(".quotes li"))[0] == "Haircut No wait"
    and other.value(today_field("opens")) == ""
  desk.click("Redo")
  desk.reload()
  expect desk.texts(css(".quotes li"))[0] == "Haircut 30 min"
  set_shop_hours(other, "", "")
  expect desk.texts(css(".quotes li"))[0] == "Haircut No wait"
}

test "each day has its own name, on the real clock and in the sample" {
  tab = open_tab("/")
  tab.click("Shop")
  expect tab.texts(css(".day:has(.badge) b")) == ["Saturday Today"]
  expect (tab.value("Saturday opens"), tab.value("Saturday closes")) == ("09:00", "18:00")
  tab.click("Use it for my shop")
  names = ["Monday", "Tuesday", "Wednesday", "Thursday", "Friday", "Saturday", "Sunday"]
  name = names[time.date(Clock.now()).weekday() - 1]
  expect tab.texts(css(".day:has(.badge) b")) == ["{name} Today"]
}

test "a closing time that isn't after the opening is refused, and its field is put back" {
  tab = shop_of_al_and_bo()
  set_shop_hours(tab, "09:30", "17:00")
  tab.click("Shop")
  tab.type(today_field("closes"), "09:30")
  tab.press("enter")
  expect tab.is_visible("The finish has to be later than the start.")
  expect (tab.value(today_field("opens")), tab.value(today_field("closes"))) == ("09:30", "17:00")
}

test "a closing time of 12:00 AM is the start of the day, and 11:59 PM is its end" {
  tab = shop_of_al_and_bo()
  set_shop_hours(tab, "", "00:00")
  expect tab.texts(css(".quotes b")) == List.filled(5, "No time today")
  set_shop_hours(tab, "", "23:59")
  expect tab.texts(css(".quotes b")) == List.filled(5, "No wait")
}

test "a half-typed closing time leaves the saved one alone, and a cleared one is no limit" {
  set_time_limit(120s)
  tab = shop_of_al_and_bo()
  set_shop_hours(tab, "", "09:15")
  tab.click("Shop")
  erase_parts(tab, today_field("closes"), [0])
  tab.click("Board")
  expect tab.texts(css(".quotes li"))[0] == "Haircut No time today"
  tab.reload()
  tab.click("Shop")
  expect tab.value(today_field("closes")) == "09:15"
  erase_parts(tab, today_field("closes"), [0, 1, 2])
  tab.click("Board")
  expect tab.texts(css(".quotes li"))[0] == "Haircut No wait"
}

test "so does a half-typed opening time, at Enter" {
  tab = shop_of_al_and_bo()
  set_shop_hours(tab, "09:30", "")
  tab.click("Shop")
  erase_parts(tab, today_field("opens"), [0])
  tab.press("enter")
  tab.click("Board")
  expect tab.texts(css(".quotes li"))[0] == "Haircut 30 min"
}

test "a half-typed time is put back once it's left, with a notice, and can still be changed" {
  set_time_limit(120s)
  tab = shop_of_al_and_bo()
  field = today_field("closes")
  set_shop_hours(tab, "", "09:15")
  tab.click("Shop")
  erase_parts(tab, field, [1])
  tab.click(css("h1"))
  expect tab.value(field) == "09:15"
  expect tab.has_text(role(:alert), "Monday closes")

  // Enter leaves it half typed, so that it can be finished or cleared.
  erase_parts(tab, field, [0])
  tab.press("enter")
  erase_parts(tab, field, [1, 2])
  tab.click("Board")
  expect tab.texts(css(".quotes li"))[0] == "Haircut No wait"
}
