// A slow model of the diary, from README.md's rules, which shares no code with the forecast or the
// search for room. It goes a minute at a time, and tries every move.
import ./card { Card, Order }
import ./hours { Hours }
import ./planner { Minute }
import ./shop { Shop }
import ./team { Barber }

pub data Turn { barber: Int, start: Minute }

// The turn of each appointment and each break, by its id.
pub type Turns = Map<Int, Turn>

// A break has no hours to mind.
data Option { barber: Int, minutes: Int, opens: Minute? = none, closes: Minute? = none }

fn minutes_over(option: Option, start: Minute) -> Int {
  max(0, start + option.minutes - (option.closes else return 0))
}

// An appointment or a break.
data Entry { id: Int, at: Minute, ready: Minute, options: List<Option> }

data Busy { barber: Int, from: Minute, until: Minute, is_break: Bool = false }

// The model's days are all the clock's first.
fn hours_of(shop: Shop, barber: Barber) -> Hours { barber.own_hours?.hours else shop.team.week[0] }

fn options_for(shop: Shop, service: Int, wanted: Int?) -> List<Option> {
  menu = shop.team.service(service) else return []
  shop.team.barbers
    .filter(it => it.is_in and it.offers.has(service) and (wanted else it.id) == it.id)
    .map(it => Option {
      barber: it.id,
      minutes: it.pace(menu),
      opens: hours_of(shop, it).start,
      closes: hours_of(shop, it).finish,
    })
}

fn under_way(shop: Shop, now: Minute) -> List<Busy> {
  var busy = List<Busy>()
  for card in shop.cards {
    :in_chair(barber, since) = card.stage else continue
    end = since + options_for(shop, card.order.service, barber)[0].minutes
    busy.push(Busy { barber, from: now, until: if end > now { end } else { now + 3 } })
  }

  for rest in shop.breaks.filter(it => it.has_started and it.at + it.minutes > now) {
    busy.push(Busy {
      barber: rest.barber,
      from: now,
      until: rest.at + rest.minutes,
      is_break: true,
    })
  }

  busy
}

// The barber whom a card asked for, or else the one who's penciled in, if they can still serve it.
fn own_barber(shop: Shop, card: Card) -> Int? {
  if card.order.wanted is not none { return card.order.wanted }
  options_for(shop, card.order.service, none).first_where(it => it.barber == card.penciled)?.barber
}

fn entries(shop: Shop, cards: [Card], now: Minute) -> List<Entry> {
  var found = List<Entry>()
  for card in cards {
    booked = card.order.appointment else continue
    ready = match card.stage {
      :waiting => max(now, booked)
      :booked if now <= booked + 10 => max(now, booked)
      :stepped_out(back_by) if now <= max(back_by, booked + 10) => max(now, max(booked, back_by))
      else => continue
    }

    barber = own_barber(shop, card)
    at = if barber is none { booked } else { card.penciled_rank else booked }
    options = options_for(shop, card.order.service, barber)
    if not options.is_empty() { found.push(Entry { id: card.id, at, ready, options }) }
  }

  for rest in shop.breaks.filter(it => not it.has_started) {
    option = Option { barber: rest.barber, minutes: rest.minutes }
    found.push(Entry { id: rest.id, at: rest.at, ready: max(now, rest.at), options: [option] })
  }

  found.sorted_by(entry => entry.at)
}

fn has_gap_at(option: Option, start: Minute, busy: [Busy]) -> Bool {
  start >= (option.opens else start)
    and busy.all(
      it => it.barber != option.barber or it.until <= start or start + option.minutes <= it.from
    )
}

// The gap that runs least past its barber's finish, then the soonest, and then the first listed.
fn best_gap(options: [Option], ready: Minute, busy: [Busy]) -> Busy? {
  gaps = options.map(option => {
    var start = ready
    while not has_gap_at(option, start, busy) { start += 1 }
    (option, start)
  })

  (option, from) = try gaps.min_by(((it, start)) => (minutes_over(it, start), start))
  Busy { barber: option.barber, from, until: from + option.minutes }
}

// `entries` are in order of priority.
pub data Diary { cards: List<Card>, entries: List<Entry>, busy: List<Busy>, turns: Turns }

// The diary that the shop would have with these cards, if nobody left their barber.
pub fn stay(shop: Shop, cards: [Card], now: Minute) -> Diary {
  var busy = under_way(shop, now), turns = Turns()
  all = entries(shop, cards, now)
  for entry in all {
    gap = best_gap(entry.options, entry.ready, busy) else continue
    busy.push(Busy { ..gap, is_break: shop.card(entry.id) is none })
    turns[entry.id] = Turn { barber: gap.barber, start: gap.from }
  }

  penciled = cards.map(card => {
    turn = turns.get(card.id) else return card
    if own_barber(shop, card) is none {
      Card { ..card, penciled: turn.barber, penciled_rank: none }
    } else {
      card
    }
  })

  Diary { cards: penciled, entries: all, busy, turns }
}

// The cards once this one has gone to another barber, behind all that starts there before `to`.
fn moved(diary: Diary, id: Int, to: Turn) -> List<Card> {
  rank = diary.entries
    .filter_map(entry => {
      other = diary.turns[entry.id]
      if entry.id == id { return entry.at }
      if other.barber == to.barber and other.start < to.start { entry.at + 1 } else { none }
    })
    .max()

  diary.cards.map(card => if card.id == id {
    Card { ..card, penciled: to.barber, penciled_rank: rank }
  } else {
    card
  })
}

// Whether someone behind this turn has a gap ahead of two back to back who outrank them.
fn shields_from_a_pair(diary: Diary, own: Turn) -> Bool {
  lane = diary.busy.filter(it => it.barber == own.barber and it.from > own.start)
  for place, fitted_in in lane {
    for leader in lane[..place] {
      if leader.from > fitted_in.from and lane[..place].any(it => it.from == leader.until) {
        return true
      }
    }
  }

  false
}

// Whether a cut or a break is ahead of this entry and of another behind it, who are both due no
// later.
fn has_been_passed(shop: Shop, diary: Diary, entry: Entry, now: Minute) -> Bool {
  own = diary.turns[entry.id]
  lane = diary.entries.filter(it => diary.turns[it.id].barber == own.barber)
  var ahead = lane.filter(it => diary.turns[it.id].start < own.start).map(it => it.at)
  for card in diary.cards {
    (:in_chair(barber, since), some(booked)) = (card.stage, card.order.appointment) else continue
    if barber != own.barber or since < booked { continue }
    ahead.push(if own_barber(shop, card) is none { booked } else { card.penciled_rank else booked })
  }

  for rest in shop.breaks.filter(it => it.barber == own.barber and now < it.at + it.minutes) {
    if rest.was_due is some(at) { ahead.push(at) }
  }

  lane.any(it => diary.turns[it.id].start > own.start and ahead.any(at => entry.at <= it.at <= at))
}

// The cards after the soonest move that's allowed, if there is one.
fn after_a_move(shop: Shop, diary: Diary, now: Minute) -> List<Card>? {
  for start in now..=(diary.turns.values().map(it => it.start).max() else now) {
    for entry in diary.entries.filter(it => it.ready <= start <= diary.turns[it.id].start) {
      card =
        diary.cards.first_where(it => it.id == entry.id and it.order.wanted is none) else continue
      own = diary.turns[card.id]
      with_own = options_for(shop, card.order.service, own.barber)[0]
      if start == own.start and minutes_over(with_own, start) == 0 { continue }
      option = options_for(shop, card.order.service, none)
          .first_where(it => has_gap_at(it, start, diary.busy) and minutes_over(it, start) == 0)
        else continue
      if shields_from_a_pair(diary, own) { continue }
      is_for_hours = start == own.start or with_own.opens == own.start
      if is_for_hours and has_been_passed(shop, diary, entry, now) { continue }
      return moved(diary, card.id, Turn { barber: option.barber, start })
    }
  }

  none
}

// The diary that the shop would have with these cards.
pub fn play(shop: Shop, cards: [Card], now: Minute) -> Diary {
  var diary = stay(shop, cards, now)
  while after_a_move(shop, diary, now) is some(next) { diary = stay(shop, next, now) }
  diary
}

// How far past each barber's finish their last cut ends, once the walk-ins have had their turns.
fn minutes_kept(shop: Shop, diary: Diary, now: Minute) -> List<Int> {
  var busy = copy diary.busy
  for card in diary.cards.filter(it => it.order.appointment is none) {
    ready = match card.stage {
      :waiting => now
      :stepped_out(back_by) if back_by >= now => back_by
      else => continue
    }

    options = options_for(shop, card.order.service, card.order.wanted)
    if best_gap(options, ready, busy) is some(gap) { busy.push(gap) }
  }

  shop.team.barbers.map(barber => {
    finish = hours_of(shop, barber).finish else return 0
    cuts = busy.filter(it => it.barber == barber.id and not it.is_break and it.until > finish)
    cuts.map(it => it.until - finish).max() else 0
  })
}

pub fn is_over(shop: Shop, id: Int, turn: Turn) -> Bool {
  service = shop.card(id)?.order.service else return false
  minutes_over(options_for(shop, service, turn.barber)[0], turn.start) > 0
}

// A diary in which a booking fits. `moved` counts the others who change barber, and `put_out` those
// of them who gain nothing by it. Someone who's moved, and then leaves again, counts twice more.
pub data Fit { barber: Int, moved: Int, put_out: Int, turns: Turns }

// Every way to give the card with this id its order, and to pencil in at most one other anew.
pub fn ways_to_fit(shop: Shop, id: Int, order: Order, now: Minute) -> List<Fit> {
  before = play(shop, shop.cards, now)
  others = before.turns.filter((other, _) => other != id and shop.card(other) is not none)
  was_kept = minutes_kept(shop, before, now)
  var fits = List<Fit>()
  for option in options_for(shop, order.service, order.wanted) {
    own = Card {
      id,
      order: Order { ..order, wanted: option.barber },
      stage: shop.card(id)?.stage else :booked,
      added: now,
    }

    for tried in with_one_move(shop, before, id) {
      cards = if shop.card(id) is none {
        tried.cards + [own]
      } else {
        tried.cards.map(it => if it.id == id { own } else { it })
      }

      after = play(shop, cards, now)
      turns = after.turns
      if turns.get(id)?.start != order.appointment { continue }
      if minutes_over(option, turns[id].start) > 0 { continue }
      kept = minutes_kept(shop, after, now)
      if [0, 1, 2].any(place => kept[place] > was_kept[place]) { continue }
      if others.any((other, was) => turns[other].start > was.start) { continue }
      costs_a_break = shop.breaks.any(it => {
        it.barber == tried.late_to
          and before.turns.get(it.id) is some(was)
          and turns[it.id].start > was.start
      })

      if costs_a_break { continue }
      moves = others.filter((other, was) => turns[other].barber != was.barber)
      put_out = moves.count((other, was) => {
        gets_within_hours = is_over(shop, other, was) and not is_over(shop, other, turns[other])
        turns[other].start == was.start and not gets_within_hours
      })

      moves_again = tried.cards.any(it => it.id == tried.id and turns[it.id].barber != it.penciled)
      moved = moves.size + if moves_again { 2 } else { 0 }
      fits.push(Fit { barber: option.barber, moved, put_out, turns })
    }
  }

  fits
}

// `id` is whoever has moved, and `late_to` is their new barber if they're running late.
data Tried { cards: List<Card>, id: Int? = none, late_to: Int? = none }

// The cards as they are, and then with each change of one pencil.
fn with_one_move(shop: Shop, before: Diary, except: Int) -> List<Tried> {
  var found = List.filled(1, Tried { cards: before.cards })
  rest = Diary { ..before, entries: before.entries.filter(it => it.id != except) }
  for card in before.cards.filter(it => it.id != except and it.order.wanted is none) {
    was = before.turns.get(card.id) else continue
    for option in options_for(shop, card.order.service, none)
        .filter(it => it.barber != was.barber) {
      found.push(Tried {
        cards: moved(rest, card.id, Turn { ..was, barber: option.barber }),
        id: card.id,
        late_to: if was.start == card.order.appointment { none } else { option.barber },
      })
    }
  }

  found
}
