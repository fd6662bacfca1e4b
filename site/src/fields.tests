// No field changes what's saved while the page rejects it. These start from the sample Saturday.
import test_tabs { BrowserTab, css, open_tab, role }
import ./page_helpers { edit_card, erase_parts, open_on, saved_day }
import ./rules/sample { saturday }

with test_tabs

// Every field that takes a time or a number. Each starts out with one.
table Entry    | label: Str                    | is_time: Bool {
  opens        | "Saturday opens"              | true
  closes       | "Saturday closes"             | true
  start        | "Start"                       | true
  finish       | "Finish"                      | true
  back_by      | "Back by"                     | true
  booked_for   | "Time"                        | true
  break_at     | "Time"                        | true
  break_length | "Minutes"                     | false
  menu_length  | "Minutes for Haircut"         | false
  new_length   | "Minutes for the new service" | false
}

fn go_to(tab: BrowserTab, entry: Entry) {
  tab.click("Board")
  match entry {
    :opens | :closes | :menu_length => tab.click("Shop")
    :start | :finish => tab.click("Hours")
    :back_by => tab.click("Step out: Ben")
    :booked_for => edit_card(tab, "Felix")
    :break_at | :break_length => {
      tab.click(role(:button, "Break"))
      tab.click("As soon as the chair is free")
    }
    :new_length => {
      tab.click("Shop")
      tab.type("New service", "Line-up")
    }
  }
}

const some_parts: List<List<Int>> = [[0], [1], [2], [0, 1], [0, 2], [1, 2]]
const bad_lengths: List<Text> = ["", "0", "241", "2x"]

// Presses Enter, clicks elsewhere, and then sends the form if there is one.
fn try_to_save(tab: BrowserTab) {
  tab.press("enter")
  if tab.count(role(:dialog)) == 0 { return tab.click(css("h1")) }
  tab.click(css("dialog h2"))
  tab.click(css("dialog .primary"))
  tab.click("Cancel")
}

test "whichever field is half typed or out of range, nothing is saved" {
  set_time_limit(120s)
  entry = each(Entry.all)
  tab = open_on(saturday())
  for attempt in 0..if entry.is_time { some_parts.size } else { bad_lengths.size } {
    go_to(tab, entry)
    if entry.is_time {
      erase_parts(tab, entry.label, some_parts[attempt])
    } else {
      tab.type(entry.label, bad_lengths[attempt])
    }

    try_to_save(tab)
    expect saved_day(tab) == saturday()
  }
}
