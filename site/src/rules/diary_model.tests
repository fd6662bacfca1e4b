// A slow model of the diary, from README.md's rules, which shares no code with the forecast or the
// search for room. It goes a minute at a time, and tries every move.
import ./card { Card, Order }
import ./planner { Minute }
import ./shop { Shop }

pub data Turn { barber: Int, start: Minute }

// The turn of each appointment and each break, by its id.
pub type Turns = Map<Int, Turn>

data Option { barber: Int, minutes: Int }

// An appointment or a break.
data Entry { id: Int, at: Minute, ready: Minute, options: List<Option> }

data Busy { barber: Int, from: Minute, until: Minute }

fn options_for(shop: Shop, service: Int, wanted: Int?) -> List<Option> {
  menu = shop.team.service(service) else return []
  shop.team.barbers
    .filter(it => it.is_in and it.offers.has(service) and (wanted else it.id) == it.id)
    .map(it => Option { barber: it.id, minutes: it.pace(menu) })
}

fn under_way(shop: Shop, now: Minute) -> List<Busy> {
  var busy = List<Busy>()
  for card in shop.cards {
    :in_chair(barber, since) = card.stage else continue
    end = since + options_for(shop, card.order.service, barber)[0].minutes
    busy.push(Busy { barber, from: now, until: if end > now { end } else { now + 3 } })
  }

  for rest in shop.breaks.filter(it => it.has_started and it.at + it.minutes > now) {
    busy.push(Busy { barber: rest.barber, from: now, until: rest.at + rest.minutes })
  }

  busy
}

fn entries(shop: Shop, cards: [Card], now: Minute) -> List<Entry> {
  var found = List<Entry>()
  for card in cards {
    at = card.order.appointment else continue
    ready = match card.stage {
      :waiting => max(now, at)
      :booked if now <= at + 10 => max(now, at)
      :stepped_out(back_by) if now <= max(back_by, at + 10) => max(now, max(at, back_by))
      else => continue
    }

    all = options_for(shop, card.order.service, card.order.wanted)
    options =
      all.filter(it => it.barber == card.penciled) + all.filter(it => it.barber != card.penciled)
    if not options.is_empty() { found.push(Entry { id: card.id, at, ready, options }) }
  }

  for rest in shop.breaks.filter(it => not it.has_started) {
    option = Option { barber: rest.barber, minutes: rest.minutes }
    found.push(Entry { id: rest.id, at: rest.at, ready: max(now, rest.at), options: [option] })
  }

  found.sorted_by(entry => entry.at)
}

// The diary that the shop would have with these cards.
pub fn play(shop: Shop, cards: [Card], now: Minute) -> Turns {
  var busy = under_way(shop, now), turns = Turns()
  for entry in entries(shop, cards, now) {
    var start = entry.ready
    loop {
      free = entry.options.first_where(option => {
        busy.all(
          it => it.barber != option.barber or it.until <= start or start + option.minutes <= it.from
        )
      })

      if free is some(option) {
        busy.push(Busy { barber: option.barber, from: start, until: start + option.minutes })
        turns[entry.id] = Turn { barber: option.barber, start }
        break
      }

      start += 1
    }
  }

  turns
}

// A diary in which a booking fits. `moved` counts the others who change barber, and `put_out` those
// of them who gain nothing by it.
pub data Fit { barber: Int, moved: Int, put_out: Int, turns: Turns }

// Every way to give the card with this id its order, and to pencil in at most one other anew.
pub fn ways_to_fit(shop: Shop, id: Int, order: Order, now: Minute) -> List<Fit> {
  before = play(shop, shop.cards, now)
  var cards = shop.cards.map(card => Card { ..card, penciled: before.get(card.id)?.barber })
  if shop.card(id) is none { cards.push(Card { id, order, stage: :booked, added: now }) }
  own = cards.find_where(card => card.id == id) else panic("it was just added")
  cards[own].order = order

  var fits = List<Fit>()
  for option in options_for(shop, order.service, order.wanted) {
    cards[own].penciled = option.barber
    for tried in with_one_move(shop, cards, id) {
      turns = play(shop, tried, now)
      others = before.filter((other, _) => other != id and shop.card(other) is not none)
      is_on_time = turns.get(id) is some(turn)
        and turn.barber == option.barber
        and turn.start == order.appointment
      if is_on_time and others.all((other, was) => turns[other].start <= was.start) {
        moved = others.count((other, was) => turns[other].barber != was.barber)
        put_out = others.count(
          (other, was) => turns[other].barber != was.barber and turns[other].start == was.start
        )
        fits.push(Fit { barber: option.barber, moved, put_out, turns })
      }
    }
  }

  fits
}

// The cards as they are, and then with each change of one pencil.
fn with_one_move(shop: Shop, cards: List<Card>, except: Int) -> List<List<Card>> {
  var found = List.filled(1, cards)
  for place, card in cards {
    if card.id == except or card.order.wanted is not none or card.penciled is none { continue }
    for barber in shop.team.barbers.filter(it => it.id != card.penciled) {
      var moved = copy cards
      moved[place].penciled = barber.id
      found.push(moved)
    }
  }

  found
}
