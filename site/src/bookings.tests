// How bookings share out the barbers, when some of them take anyone.
import test_tabs { BrowserTab, css, open_tab, role, wait }
import ./page_helpers {
  add_and_seat, ask_to_book, book, edit_card, lane, open_on, outcome, saved_day, shop_of_al_and_bo,
}
import ./rules/cost { cost_of }
import ./rules/days { busy_day, through_a_day }
import ./rules/fixtures { small_shop }
import ./rules/forecast { forecast, slot_of }
import ./rules/sample { Sample }

with test_tabs

// Where each appointment is planned, in the order of the Booked column.
fn diary(tab: BrowserTab) -> List<Text> { tab.texts(css(".column.booked :is(h3, .chair)")) }

test "anyone fits when a barber does, and is planned with the first who'd do" {
  tab = open_tab("/")
  ask_to_book(tab, "Kim", "Anyone", "11:15")
  expect tab.texts(css(".option")) == ["Anyone Fits", "Marco Doesn't fit", "Dee Fits", "Yusuf Fits"]
  tab.click("Add to the board")
  expect lane(tab, "Dee").has("Kim, 11:15 AM to 11:35 AM")
  expect lane(tab, "Marco").has("Mr. Okafor, 11:30 AM to 12:00 PM")
}

test "a booking stays with the barber who was promised, after a reload and as the clock runs" {
  set_time_limit(120s)
  tab = shop_of_al_and_bo()
  book(tab, "Sam", "Al", "11:15")
  ask_to_book(tab, "Pat", "Anyone", "11:00")
  expect outcome(tab) == "They'd sit down at 11:00 AM with Bo."
  tab.click("Add to the board")
  promised: List<Text> = ["Pat", "Bo at 11:00 AM", "Sam", "Al at 11:15 AM"]
  expect diary(tab) == promised
  tab.reload()
  expect diary(tab) == promised
  wait(119m)
  expect tab.texts(css(".clock")) == ["10:59 AM"] and diary(tab) == promised
}

test "someone who takes anyone moves over for a booking, until there's no barber left" {
  tab = shop_of_al_and_bo()
  book(tab, "Pat", "Anyone", "11:00")
  expect diary(tab) == ["Pat", "Al at 11:00 AM"]
  book(tab, "Sam", "Al", "11:00")
  expect diary(tab) == ["Pat", "Bo at 11:00 AM", "Sam", "Al at 11:00 AM"]
  ask_to_book(tab, "Kim", "Anyone", "11:10")
  expect tab.texts(css(".option")) == ["Anyone Doesn't fit", "Al Doesn't fit", "Bo Doesn't fit"]
  tab.click("Cancel")
  edit_card(tab, "Pat")
  expect tab.is_checked(role(:radio, "Anyone"))
}

test "nobody is moved over if that would hold up another appointment" {
  tab = shop_of_al_and_bo()
  book(tab, "Pat", "Anyone", "11:00")
  book(tab, "Kim", "Bo", "11:10")
  saved = tab.stored(:local, "shop")
  book(tab, "Sam", "Al", "11:00")
  expect tab.texts(css(".option"))[1] == "Al Doesn't fit"
  tab.click("Cancel")
  expect diary(tab) == ["Pat", "Al at 11:00 AM", "Kim", "Bo at 11:10 AM"]
  expect tab.stored(:local, "shop") == saved
}

test "an edit moves someone over too, a new name leaves them there, and Undo moves them back" {
  tab = shop_of_al_and_bo()
  book(tab, "Pat", "Anyone", "11:00")
  book(tab, "Sam", "Al", "14:00")
  edit_card(tab, "Sam")
  tab.type("Time", "11:00")
  tab.click("Save")
  edit_card(tab, "Pat")
  tab.type("Name", "Patty")
  tab.click("Save")
  expect diary(tab) == ["Patty", "Bo at 11:00 AM", "Sam", "Al at 11:00 AM"]
  for _ in 0..2 { tab.click("Undo") }
  expect diary(tab) == ["Pat", "Al at 11:00 AM", "Sam", "Al at 2:00 PM"]
}

// At 9:00, Sam is booked with Al for 9:10 and Pat has taken that chair until 9:25.
fn shop_with_sam_running_late() -> BrowserTab {
  tab = shop_of_al_and_bo()
  book(tab, "Sam", "Al", "09:10")
  add_and_seat(tab, "Pat", "Al")
  tab
}

test "a booking that's running late can take anyone, even if no barber is free on time" {
  tab = shop_with_sam_running_late()
  add_and_seat(tab, "Lee", "Bo")
  edit_card(tab, "Sam")
  expect tab.texts(css(".option")) == ["Anyone Running late", "Al Running late", "Bo Doesn't fit"]
  tab.click(role(:radio, "Anyone"))
  tab.click("Save")
  edit_card(tab, "Sam")
  expect tab.is_checked(role(:radio, "Anyone"))
}

test "a late booking isn't said to fit with anyone, if moving would hold up an appointment" {
  tab = shop_with_sam_running_late()
  book(tab, "Kim", "Bo", "09:20")
  edit_card(tab, "Sam")
  expect tab.texts(css(".option")) == ["Anyone Running late", "Al Running late", "Bo Doesn't fit"]
  tab.type("Name", "Sammy")
  if each(false, true) { tab.click(role(:radio, "Anyone")) }
  tab.click("Save")
  expect diary(tab) == ["Sammy", "Al at 9:25 AM", "Kim", "Bo at 9:20 AM"]
}

test "once an appointment's time has passed, no barber is said to fit it" {
  tab = shop_of_al_and_bo()
  book(tab, "Sam", "Al", "09:01")
  book(tab, "Kim", "Bo", "09:15")
  wait(2m)
  edit_card(tab, "Sam")
  tab.click(role(:radio, "Bo"))
  expect outcome(tab) == "They'd sit down at 9:02 AM with Bo. Delays Kim by 12 min."
  expect tab.texts(css(".option")) == ["Anyone Running late", "Al Running late", "Bo Running late"]
}

test "on any day, a choice that's said to fit starts on time, and makes no appointment later" {
  set_time_limit(120s)
  var fitted = 0
  for seed in 0..8 {
    var day = Sample { shop: small_shop(), now: 0 }
    through_a_day(busy_day(seed), (shop, now) => { day = Sample { shop, now } })
    tab = open_on(day)
    for card in day.shop.cards.filter(it => it.is_pending() and it.order.appointment is not none) {
      edit_card(tab, card.order.name)
      said_to_fit = tab.texts(css(".option:has(.good-news) .words"))
      expect said_to_fit.is_empty() or said_to_fit.has("Anyone")
      tab.click("Cancel")
      for barber in said_to_fit {
        edit_card(tab, card.order.name)
        tab.click(role(:radio, barber))
        tab.click("Save")
        after = saved_day(tab).shop
        expect slot_of(forecast(after, day.now), card.id)?.start == card.order.appointment
        for delay in cost_of(day.shop, after, day.now).delayed {
          expect after.card(delay.id)?.order.appointment is none
        }

        if after != day.shop { tab.click("Undo") }
        fitted += 1
      }
    }

    tab.close()
  }

  expect fitted >= 5
}
