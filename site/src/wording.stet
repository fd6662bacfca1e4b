// How times and names are put into words.
import locale
import time { TimeOfDay }
import ./rules/cost { Cost, Delay }
import ./rules/hours { ClockTime, minutes_a_day }
import ./rules/planner { Minute, Slot }
import ./rules/shop { Shop }

pub fn time_of_day(at: Minute) -> TimeOfDay {
  TimeOfDay.from_ms_since_midnight(at.floor_mod(minutes_a_day) * 60_000)
}

// What a time field shows for a start or a finish.
pub fn entry_for(time: ClockTime?) -> TimeOfDay? { time_of_day(try time) }

pub fn clock_time(time: TimeOfDay) -> ClockTime { time.hour * 60 + time.minute }

// A time that has passed today is read as tomorrow's only if that's near, as it is just before
// midnight. Otherwise it's a slip, and stays in the past so that it's refused.
pub fn coming(time: TimeOfDay, now: Minute) -> Minute {
  today = now - now.floor_mod(minutes_a_day) + clock_time(time)
  if today + minutes_a_day - now <= 4 * 60 { today + minutes_a_day } else { today }
}

expect coming(time_of_day(10), 23 * 60) == minutes_a_day + 10
expect coming(time_of_day(2 * 60), 15 * 60) == 2 * 60

pub fn clock(at: Minute) -> Text { locale.time(time_of_day(at)) }

pub fn length(minutes: Int) -> Text {
  if minutes < 60 { return "{minutes} min" }
  if minutes % 60 == 0 { return "{minutes / 60} h" }
  "{minutes / 60} h {minutes % 60} min"
}

expect [59, 60, 125].map(length) == ["59 min", "1 h", "2 h 5 min"]

pub fn wait(minutes: Int) -> Text {
  if minutes == 0 { "No wait" } else { length(minutes) }
}

pub const no_time = "No time today"

// The wait that a walk-in is quoted.
pub fn quoted_wait(quote: Slot?, now: Minute) -> Text {
  wait((quote else return no_time).start - now)
}

pub fn barber_name(shop: Shop, id: Int) -> Text { shop.team.barber(id)?.name else "a barber" }

pub fn service_name(shop: Shop, id: Int) -> Text { shop.team.service(id)?.name else "Service" }

// Joins phrases as a sentence would, and counts the rest if there are more than four.
pub fn short_list(items: [Text]) -> Text {
  locale.list(
    if items.size <= 4 { items[..] + [] } else { items[..3] + ["{items.size - 3} others"] }
  )
}

fn delay_sentence(shop: Shop, delayed: [Delay]) -> Text {
  if delayed.is_empty() { return "Delays nobody." }
  phrases = delayed.filter_map(it => "{(try shop.card(it.id)).order.name} by {length(it.minutes)}")
  "Delays {locale.list(phrases)}."
}

fn keeps_sentences(shop: Shop, cost: Cost) -> Text {
  cost.kept.map(last => " Keeps {barber_name(shop, last.barber)} until {clock(last.end)}.").join("")
}

pub fn cost_sentence(shop: Shop, cost: Cost) -> Text {
  delay_sentence(shop, cost.delayed) + keeps_sentences(shop, cost)
}

// The same, to follow a sentence that gives this customer's own time. It may be empty.
pub fn cost_to_others(shop: Shop, cost: Cost, id: Int) -> Text {
  others = cost.delayed.filter(delay => delay.id != id)
  (if others.is_empty() { "" } else { " {delay_sentence(shop, others)}" })
    + keeps_sentences(shop, cost)
}

// Each barber has one of the style sheet's six colors, by their place in the team.
pub fn tint(shop: Shop, barber: Int?) -> Int {
  shop.team.barbers.find_where(it => it.id == barber).map(place => place % 6 + 1) else 0
}
