// Whom the forms say that a choice would delay.
import test_tabs { css }
import ./page_helpers { book, shop_of_al_and_bo, walk_in }

with test_tabs

test "a form names an appointment that it would make late, however many come before it" {
  tab = shop_of_al_and_bo()
  for name in ["A", "B", "C", "D"] { walk_in(tab, name, "Al") }
  book(tab, "Kim", "Al", "09:10")
  tab.press("b")
  tab.type("Minutes", "30")
  expect tab.texts(css(".outcome"))[0].ends_with("D by 20 min, and Kim by 20 min.")
}
