// Plays the sample forward by itself. Customers come and go by chance, cuts run a little short or
// long, and the barbers do whatever the board suggests.
import random { Rng }
import ./card { Card, Order }
import ./chair { chair_of, minutes_left }
import ./forecast { forecast, slot_of }
import ./planner { Minute }
import ./quotes { quote, record_quotes }
import ./sample { Sample }
import ./seating { seat, start_break }
import ./shop { Shop }
import ./stepping_out { hold_place, time_to_be_back }

const last_walk_in = 16 * 60
const longest_line = 7

const names: List<Text> = [
  "Abe", "Bruno", "Cal", "Dev", "Eli", "Finn", "Gabe", "Hugo", "Ivan", "Jo", "Kofi", "Leo", "Max",
  "Noor", "Otis", "Paz", "Quinn", "Reza", "Sol", "Tariq", "Uri", "Vic", "Wes", "Xavi", "Yuto",
  "Zed",
]

pub fn is_over(sample: Sample) -> Bool {
  sample.now >= last_walk_in and forecast(sample.shop, sample.now).is_empty()
}

pub fn play_minute(edit sample: Sample) {
  sample.now += 1
  now = sample.now
  for card in copy sample.shop.cards { move_along(edit sample.shop, card, now) }
  maybe_walk_in(edit sample.shop, now)
  for barber in sample.shop.team.barbers.map(it => it.id) {
    match chair_of(sample.shop, barber, forecast(sample.shop, now), now) {
      :ready_for(card) | :early(card, _) => seat(edit sample.shop, card.id, barber, now)
      :break_due(id) => start_break(edit sample.shop, id, now)
      else => {}
    }
  }
}

fn move_along(edit shop: Shop, card: Card, now: Minute) {
  // Each customer is always the same few minutes early or late.
  var habits = random.new(card.id)
  lag = habits.between(-3, 3)
  match card.stage {
    :in_chair(..) if (minutes_left(shop, card, now) else 0) + lag <= 0 => shop.finish(card.id, now)
    :stepped_out(back_by) if now >= back_by + lag - 2 => shop.wait(card.id, now)
    :booked if now >= (card.order.appointment else now) + lag - 3 => shop.wait(card.id, now)
    else => {}
  }
}

fn maybe_walk_in(edit shop: Shop, now: Minute) {
  var rng = random.new(now)
  is_full = shop.cards.count(card => card.is_pending()) >= longest_line
  if now >= last_walk_in or is_full or not rng.chance(0.15) { return }
  order = random_order(shop, edit rng) else return
  if quote(shop, order.service, order.wanted, forecast(shop, now), now) is none { return }
  id = shop.add(order, now)
  record_quotes(edit shop, now)
  slot = slot_of(forecast(shop, now), id) else return
  if slot.start - now > 25 and rng.chance(0.5) {
    hold_place(edit shop, id, time_to_be_back(slot, now), now)
  }
}

fn random_order(shop: Shop, edit rng: Rng) -> Order? {
  here = shop.cards.filter(card => card.stage is not :done(..)).map(card => card.order.name)
  name = try rng.choice(names.filter(it => not here.has(it)))
  service = (try rng.choice(shop.team.services)).id
  barber = (try rng.choice(shop.team.choices(service, none))).barber
  Order { name, service, wanted: if rng.chance(0.4) { barber } else { none } }
}
