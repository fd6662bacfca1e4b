// A made-up Saturday, for trying the board. It's built by the same moves that a shop would make.
import json { Json }
import ./card { Order }
import ./hours { weekday }
import ./planner { Minute }
import ./quotes { record_quotes }
import ./shop { Shop }
import ./stepping_out { hold_place }
import ./team { Barber, Name, Service, Team }

// The sample has a clock of its own, which only moves when it's told to.
pub data Sample is Json { shop: Shop, now: Minute }

const haircut = 1
const fade = 2
const beard = 3
const shave = 4
const kids = 5

const marco = 1
const dee = 2
const yusuf = 3

pub fn usual_services() -> List<Service> {
  [
    Service { id: haircut, name: "Haircut", minutes: 25 },
    Service { id: fade, name: "Skin fade", minutes: 35 },
    Service { id: beard, name: "Beard trim", minutes: 10 },
    Service { id: shave, name: "Hot shave", minutes: 30 },
    Service { id: kids, name: "Kid's cut", minutes: 15 },
  ]
}

fn barbers() -> List<Barber> {
  var team: List<Barber> = [
    Barber { id: marco, name: "Marco", offers: [haircut, fade, beard, shave] },
    Barber { id: dee, name: "Dee", offers: [haircut, fade, beard, kids] },
    Barber { id: yusuf, name: "Yusuf", offers: [haircut, beard, shave, kids] },
  ]
  team[0].timings[haircut] = [30, 32, 30]
  team[0].timings[fade] = [40, 42]
  team[1].timings[haircut] = [20, 19, 20]
  team[1].timings[fade] = [30, 28, 30]
  team[2].timings[haircut] = [25, 26]
  team
}

fn at(hour: Int, minute: Int) -> Minute { hour * 60 + minute }

fn walk_in(
  edit shop: Shop,
  now: Minute,
  name: Name,
  service: Int,
  wanted: Int? = none,
) -> ignorable Int {
  id = shop.add(Order { name, service, wanted }, now)
  record_quotes(edit shop, now)
  id
}

fn open_up(edit shop: Shop) {
  shop.set_shop_hours(weekday(0), 9 * 60, 18 * 60)
  opening = at(9, 45)
  shop.add(
    Order { name: "Mr. Okafor", service: shave, wanted: marco, appointment: at(11, 30) },
    opening,
  )
  shop.add(
    Order { name: "Felix", service: haircut, wanted: yusuf, appointment: at(11, 45) },
    opening,
  )
  shop.plan_break(dee, at(12, 0), 30, opening)
}

fn work_the_morning(edit shop: Shop) {
  walt = walk_in(edit shop, at(9, 52), "Walt", haircut, wanted: marco)
  shop.seat(walt, marco, at(9, 53))
  nico = walk_in(edit shop, at(9, 55), "Nico", haircut)
  shop.seat(nico, dee, at(9, 55))
  andre = walk_in(edit shop, at(10, 2), "Andre", haircut, wanted: marco)
  luis = walk_in(edit shop, at(10, 5), "Luis", fade)
  ravi = walk_in(edit shop, at(10, 8), "Ravi", shave)
  shop.seat(ravi, yusuf, at(10, 9))
  shop.finish(nico, at(10, 15))
  shop.seat(luis, dee, at(10, 15))
  tom = walk_in(edit shop, at(10, 20), "Tom", shave, wanted: yusuf)
  hold_place(edit shop, tom, at(10, 55), at(10, 20))
  shop.finish(walt, at(10, 23))
  shop.seat(andre, marco, at(10, 24))
  walk_in(edit shop, at(10, 26), "Ben", haircut, wanted: marco)
  walk_in(edit shop, at(10, 30), "Jay", fade)
  walk_in(edit shop, at(10, 33), "Omar", haircut, wanted: marco)
  shop.finish(ravi, at(10, 39))
  walk_in(edit shop, at(10, 39), "Sam", beard)
  walk_in(edit shop, at(10, 40), "Theo", kids)
}

pub fn saturday() -> Sample {
  var shop = Shop(Team { barbers: barbers(), services: usual_services() })
  open_up(edit shop) catch _ { panic("the sample's diary is allowed") }
  work_the_morning(edit shop) catch _ { panic("the sample's moves are allowed") }
  Sample { shop, now: at(10, 40) }
}
