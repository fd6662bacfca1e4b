// Whom the forms say that a choice would delay.
import test_tabs { BrowserTab, css }
import ./page_helpers {
  ask_to_book, ask_to_seat, ask_to_step_out, book, in_a_sentence, open_on, outcome, put_back_since,
  shop_of_al_and_bo, walk_in,
}
import ./rules/card { Order }
import ./rules/fixtures { al, haircut, small_shop, trim }
import ./rules/sample { Sample }
import ./rules/team { Name }

with test_tabs

test "a form names an appointment that it would make late, however many come before it" {
  tab = shop_of_al_and_bo()
  for name in ["A", "B", "C", "D"] { walk_in(tab, name, "Al") }
  book(tab, "Kim", "Al", "09:10")
  tab.press("b")
  tab.type("Minutes", "30")
  expect outcome(tab).ends_with("D by 20 min, and Kim by 20 min.")
}

// At 9:00 they all want Al, and only the last is there for a trim.
fn line_of(guests: Int) -> Sample {
  var day = Sample { shop: small_shop(), now: 9 * 60 }
  for number in 0..=guests {
    name = Name.of("Guest {number}") else panic("that's a short name")
    day.shop.add(Order { name, service: haircut, wanted: al }, day.now)
  }

  day.shop.add(Order { name: "Last", service: trim, wanted: al }, day.now)
  day
}

type Form = booking | plan_break | seat | step_out

// Makes a choice that holds up Al's line, and stops short of confirming it.
fn fill_in(tab: BrowserTab, form: Form) {
  match form {
    :booking => ask_to_book(tab, "Kim", "Al", "09:00")
    :plan_break => tab.press("b")
    :seat => { ask_to_seat(tab, "Last") }
    :step_out => { ask_to_step_out(tab, "Guest 0") }
  }
}

test "every form names all whom it delays, for any length of line, and fits a phone" {
  (form, day) = (each(Form.all), line_of(each(3, 5, 20)))
  tab = open_on(day)
  tab.resize(390, 800)
  fill_in(tab, form)
  warning = tab.texts(css("dialog :is(.outcome, button:enabled small)"))[0]
  expect not tab.overflows_horizontally(css("dialog"))
  tab.click(css("dialog :is(.primary, button.option:enabled)"))

  // Whoever steps out is told their own new time instead.
  delayed =
    put_back_since(tab, day).filter(it => form != :step_out or not it.starts_with("Guest 0"))
  expect warning.ends_with("Delays {in_a_sentence(delayed)}.")
}
