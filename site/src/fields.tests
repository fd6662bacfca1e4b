// No field changes what's saved while the page rejects it, or while it's left alone. These start
// from the sample Saturday.
import test_tabs { BrowserTab, css, open_tab, role }
import ./page_helpers { ask_for_new_time, edit_card, erase_parts, open_on, saved_day }
import ./rules/sample { saturday }

with test_tabs

type Kind = time | length | name

// Every field that's typed in, but for a new name. `changed` is another value for what it shows,
// or is none if its form only adds something.
table Entry    | label: Str                    | kind: Kind | changed: Str? {
  opens        | "Saturday opens"              | :time      | "08:30"
  closes       | "Saturday closes"             | :time      | "17:30"
  start        | "Start"                       | :time      | "08:30"
  finish       | "Finish"                      | :time      | "17:30"
  back_by      | "Back by"                     | :time      | "11:20"
  new_back_by  | "Back by"                     | :time      | "10:40"
  booked_for   | "Time"                        | :time      | "14:00"
  break_at     | "Time"                        | :time      | none
  break_length | "Minutes"                     | :length    | none
  menu_length  | "Minutes for Haircut"         | :length    | "40"
  new_length   | "Minutes for the new service" | :length    | none
  customer     | "Name"                        | :name      | "Felix R"
  barber       | "Dee's name"                  | :name      | "Di"
  service      | "Name of Haircut"             | :name      | "Cut"
}

fn go_to(tab: BrowserTab, entry: Entry) {
  tab.click("Board")
  match entry {
    :opens | :closes | :menu_length | :barber | :service => tab.click("Shop")
    :start | :finish => tab.click("Hours")
    :back_by => tab.click("Step out: Ben")
    :new_back_by => { ask_for_new_time(tab, "Tom") }
    :booked_for | :customer => edit_card(tab, "Felix")
    :break_at | :break_length => {
      tab.click(role(:button, "Break"))
      tab.click("As soon as the chair is free")
    }
    :new_length => {
      tab.click("Shop")
      tab.type("New service", "Line-up")
    }
  }
}

const some_parts: List<List<Int>> = [[0], [1], [2], [0, 1], [0, 2], [1, 2]]
const bad_lengths: List<Text> = ["", "0", "241", "2x"]

// Presses Enter, clicks elsewhere, and then sends the form if there is one.
fn try_to_save(tab: BrowserTab) {
  tab.press("enter")
  if tab.count(role(:dialog)) == 0 { return tab.click(css("h1")) }
  tab.click(css("dialog h2"))
  tab.click(css("dialog .primary"))
  tab.click("Cancel")
}

test "whichever field is half typed or out of range, nothing is saved" {
  set_time_limit(120s)
  entry = each(Entry.all.filter(it => it.kind is not :name))
  tab = open_on(saturday())
  for attempt in 0..if entry.kind is :time { some_parts.size } else { bad_lengths.size } {
    go_to(tab, entry)
    if entry.kind is :time {
      erase_parts(tab, entry.label, some_parts[attempt])
    } else {
      tab.type(entry.label, bad_lengths[attempt])
    }

    try_to_save(tab)
    expect saved_day(tab) == saturday()
  }
}

test "whichever field is left alone, saving it keeps what another window has changed it to" {
  set_time_limit(120s)
  entry = each(Entry.all.filter(it => it.changed is not none))
  (desk, other) = (open_on(saturday()), open_tab("/"))
  for tab in [desk, other] { go_to(tab, entry) }
  desk.focus(entry.label)
  other.type(entry.label, entry.changed else "")
  other.press("enter")
  agreed = saved_day(other)
  expect agreed != saturday()
  desk.press("enter")
  expect desk.count(role(:dialog)) == 0
  desk.click(css("h1"))
  expect saved_day(desk) == agreed
}
