// How times and names are put into words.
import locale
import time { TimeOfDay }
import ./rules/planner { Minute }
import ./rules/shop { Shop }

pub const minutes_a_day = 24 * 60

pub fn time_of_day(at: Minute) -> TimeOfDay {
  TimeOfDay.from_ms_since_midnight(at.floor_mod(minutes_a_day) * 60_000)
}

pub fn clock(at: Minute) -> Text { locale.time(time_of_day(at)) }

pub fn length(minutes: Int) -> Text {
  if minutes < 60 { return "{minutes} min" }
  if minutes % 60 == 0 { return "{minutes / 60} h" }
  "{minutes / 60} h {minutes % 60} min"
}

expect [59, 60, 125].map(length) == ["59 min", "1 h", "2 h 5 min"]

pub fn wait(minutes: Int) -> Text {
  if minutes == 0 { "No wait" } else { length(minutes) }
}

pub fn barber_name(shop: Shop, id: Int) -> Text { shop.team.barber(id)?.name else "a barber" }

pub fn service_name(shop: Shop, id: Int) -> Text { shop.team.service(id)?.name else "Service" }

// Each barber has one of the style sheet's six colors, by their place in the team.
pub fn tint(shop: Shop, barber: Int?) -> Int {
  shop.team.barbers.find_where(it => it.id == barber).map(place => place % 6 + 1) else 0
}
