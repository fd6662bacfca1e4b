import test_tabs { css, open_tab }
import ./page_helpers { edit_card }

with test_tabs

test "every screen fits a phone and a tablet, even with a long name on it" {
  width = each(360, 800, 1024)
  tab = open_tab("/")
  tab.resize(width, 800)
  edit_card(tab, "Sam")
  tab.type("Name", "W".repeat(30))
  expect not tab.overflows_horizontally(css("dialog"))
  tab.click("Save")
  expect not tab.overflows_horizontally(css(".outlook, .chairs, .column"))
  tab.click("Hours")
  expect not tab.overflows_horizontally(css("dialog"))
  tab.click("Cancel")
  for screen in ["Board", "Waiting room", "Shop"] {
    tab.click(screen)
    expect not tab.overflows_horizontally(css("html"))
  }
}

test "pressing things at random breaks nothing" {
  set_time_limit(120s)
  open_tab("/").run_random_steps(80)
}
