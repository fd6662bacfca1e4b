// A small shop for the tests of the rules. Al does both services, and Bo only does haircuts.
import ./card { Order }
import ./forecast { forecast, slot_of }
import ./planner { Minute }
import ./shop { Shop }
import ./team { Barber, Service, Team }

pub const al = 1
pub const bo = 2
pub const haircut = 1
pub const trim = 2

pub fn small_shop() -> Shop {
  Shop(Team {
    services: [
      Service { id: haircut, name: "Haircut", minutes: 30 },
      Service { id: trim, name: "Trim", minutes: 10 },
    ],
    barbers: [
      Barber { id: al, name: "Al", offers: [haircut, trim] },
      Barber { id: bo, name: "Bo", offers: [haircut] },
    ],
  })
}

// Adds a card at minute 0, and returns its id.
pub fn join(
  edit shop: Shop,
  service: Int,
  wanted: Int? = none,
  booked: Minute? = none,
) -> ignorable Int {
  shop.add(Order { name: "Pat", service, wanted, appointment: booked }, 0)
}

// The barber and the start that the forecast gives a card.
pub fn planned_for(shop: Shop, id: Int, now: Minute) -> (Int, Minute)? {
  slot_of(forecast(shop, now), id).map(slot => (slot.barber, slot.start))
}
