import test_tabs { BrowserTab, css, open_tab, role }
import ./page_helpers {
  ask_to_seat, ask_to_step_out, chairs, edit_card, lane, names_in, saved_day, skip_ahead, ticket,
}
import ./rules/card { Order }

with test_tabs

test "the board and the learned pace outlast a reload" {
  tab = open_tab("/")
  tab.click("Seat: Sam")
  skip_ahead(tab, 20)
  tab.click("Done: Sam")
  tab.reload()
  expect tab.texts(css(".clock")) == ["11:00 AM"] and names_in(tab, "done")[0] == "Sam"

  // Yusuf took 20 minutes over a trim that the menu has as 10, so his pace is now 15.
  edit_card(tab, "Theo")
  tab.click(role(:radio, "Beard trim"))
  tab.click("Save")
  expect lane(tab, "Yusuf")[0] == "Theo, 11:00 AM to 11:15 AM"
}

test "undo takes back a move, and redo makes it again" {
  tab = open_tab("/")
  expect tab.is_disabled("Undo")
  tab.click("Done: Andre")
  tab.click("Undo")
  expect chairs(tab)[0] == "With Andre" and tab.is_disabled("Undo")
  tab.click("Redo")
  expect names_in(tab, "done")[0] == "Andre"
}

test "the sample can be started over" {
  tab = open_tab("/")
  tab.click("Seat: Sam")
  skip_ahead(tab, 10)
  tab.click("Start over")
  expect tab.texts(css(".clock")) == ["10:40 AM"] and chairs(tab)[2] == "Chair is free"
}

test "two windows share the board, and neither can undo the other's move" {
  (desk, back_room) = (open_tab("/"), open_tab("/"))
  desk.click("Done: Andre")
  back_room.click("Done: Luis")
  expect names_in(desk, "in_chair").is_empty() and desk.is_disabled("Undo")
}

test "a dialog gives way when another window seats its customer" {
  (desk, back_room) = (open_tab("/"), open_tab("/"))
  ask_to_step_out(desk, "Sam")
  back_room.click("Seat: Sam")
  expect desk.is_visible("That customer is no longer waiting")
}

test "saving a new name doesn't take back what another window changed while the form was open" {
  (desk, back_room) = (open_tab("/"), open_tab("/"))
  edit_card(desk, "Omar")
  desk.type("Name", "Omar K")
  back_room.click("Take anyone: 45 min sooner, with Dee")
  desk.click("Save")
  expect ticket(desk, "Omar K")[..2] == ["in 35 min", "Haircut, takes anyone"]
}

test "a field of the Edit form that was changed and put back counts as left alone" {
  (desk, back_room) = (open_tab("/"), open_tab("/"))
  for tab in [desk, back_room] { edit_card(tab, "Omar") }
  for name in ["Omar K", "Omar"] { desk.type("Name", name) }
  back_room.type("Name", "Omar R")
  back_room.click("Save")
  expect desk.value("Name") == "Omar R"
}

type Field = name | time | service | barber

fn change_felix(tab: BrowserTab, field: Field) {
  edit_card(tab, "Felix")
  match field {
    :name => tab.type("Name", "Felix R")
    :time => tab.type("Time", "14:00")
    :service => tab.click(role(:radio, "Beard trim"))
    :barber => tab.click(role(:radio, "Anyone"))
  }
}

test "when two windows edit different parts of a card at once, both changes are kept" {
  (first, second) = (each(Field.all), each(Field.all))
  (desk, back_room) = (open_tab("/"), open_tab("/"))
  change_felix(desk, first)
  change_felix(back_room, second)
  for tab in [back_room, desk] { tab.click("Save") }
  changed = [first, second]
  expect saved_day(desk).shop.cards[1].order == Order {
    name: if changed.has(:name) { "Felix R" } else { "Felix" },
    service: if changed.has(:service) { 3 } else { 1 },
    wanted: if changed.has(:barber) { none } else { 3 },
    appointment: if changed.has(:time) { 14 * 60 } else { 11 * 60 + 45 },
  }
}

test "a window that missed a change catches up, and doesn't act on its old suggestion" {
  (desk, other) = (open_tab("/"), open_tab("/", browser: "other"))
  ask_to_seat(other, "Theo")
  other.click(css(".option:enabled"))
  desk.store(:local, "sample", other.stored(:local, "sample"), is_heard: false)
  desk.click("Seat: Sam")
  expect chairs(desk)[2] == "With Theo"
  expect desk.is_visible("The board had changed in another window. Please look again.")
}
