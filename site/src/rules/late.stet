// Moves an appointment that takes anyone to another barber, when that's sooner or gets it within
// hours, and makes no other appointment or break later.
import ./card { Card, Order }
import ./forecast { as_penciled, next_turn, ready_at, slot_of }
import ./openings {
  Draft, Drafts, are_drafts, diary_of, follows, guards_a_gap, has_moved_to, has_no_opening,
  is_first_opening, is_for_hours, is_opening, is_passed, is_penciled_in, is_better_gap,
  is_taken_before, settles,
}
import ./planner { Job, Minute, Slot }
import ./shop { Shop }
import ./team { Team }
import ./turns { Day, day_of, is_forecast }

part proofs/late

// A forecast, and the shop with everyone who takes anyone penciled in as it has them.
pub data Settled { shop: Shop, slots: List<Slot> }

// Makes one move at a time, since each can bring others forward or leave them an opening.
pub fn settle(shop: Shop, now: Minute) -> Settled {
  claim has_settled(result, shop, now)

  var settled = copy shop, slots = as_penciled(shop, now)
  pencil_in_strays(edit settled, slots)
  proof strays_keep_forecast(shop, settled, slots, now)
  spec var drafts = Drafts { all: [Draft { day: day_of(settled, now), slots, taken: none }] }
  while first_opening(settled, slots, now) is some(gap) {
    // Only the pencils change, and the slots are always their forecast.
    invariant only_pencils_differ(shop, settled) and is_forecast(slots, day_of(settled, now))

    // The drafts are the steps that openings.stet describes.
    invariant have_reached(drafts, day_of(shop, now), day_of(settled, now), slots)

    spec (last, last_slots) = (settled, slots)
    turn = turn_behind(gap, slots, settled)
    move_to(edit settled, gap, turn)
    slots = as_penciled(settled, now)
    spec draft = Draft { day: day_of(settled, now), slots, taken: gap }
    proof move_follows_rules(last, settled, gap, turn, last_slots, now)
    proof one_more_draft(drafts, day_of(shop, now), day_of(last, now), last_slots, draft)
    spec drafts = Drafts { all: drafts.all + [draft] }
  }

  Settled { shop: settled, slots }
}

pub spec fn has_settled(settled: Settled, shop: Shop, now: Minute) -> Bool {
  only_pencils_differ(shop, settled.shop)
    and is_forecast(settled.slots, day_of(settled.shop, now))
    and settles(day_of(shop, now), day_of(settled.shop, now), settled.slots)
}

pub spec fn only_pencils_differ(before: Shop, after: Shop) -> Bool {
  identical(after.team, before.team)
    and identical(after.breaks, before.breaks)
    and after.coming_id() == before.coming_id()
    and before.cards.size == after.cards.size
    and every at, card in before.cards {
      same = after.cards[at]
      identical(
        same,
        if card.is_movable() {
          Card { ..card, penciled: same.penciled, turn: same.turn }
        } else {
          card
        },
      )
    }
}

// The shop in which to give a card a new order. An appointment that gives up its barber could take
// the opening that another has moved to, so then the others are penciled in first.
pub fn ready_for_edit(shop: Shop, id: Int, order: Order, now: Minute) -> Shop {
  claim only_pencils_differ(shop, result)

  is_giving_up = order.appointment is not none
    and order.wanted is none
    and shop.card(id)?.order.wanted is not none
  if is_giving_up { settle(shop, now).shop } else { shop }
}

// Someone who has no barber, as when theirs has gone home, starts out with the one who's planned.
fn pencil_in_strays(edit shop: Shop, slots: [Slot]) {
  claim only_pencils_differ(old shop, shop)
  claim every at, card in (old shop).cards {
    identical(shop.cards[at], with_barber(card, shop.team, slots))
  }

  for place in 0..shop.cards.size {
    invariant every at, card in (old shop).cards {
      identical(shop.cards[at], if at < place { with_barber(card, shop.team, slots) } else { card })
    }

    card = shop.cards[place]
    if not card.is_movable() or card.penciled_with(shop.team) is not none { continue }
    id = card.id
    if slot_of(slots, id) is some(slot) { shop.pencil_in(id, slot.barber) }
  }
}

pub fn is_for_walk_in(slot: Slot, shop: Shop) -> Bool {
  shop.cards.any(
    card => slot.job == :cut(card.id) and card.is_pending() and card.order.appointment is none
  )
}

// The start of a forecast, up to the walk-ins, who give way to it.
pub fn diary_in(slots: [Slot], shop: Shop) -> List<Slot> {
  claim is_up_to_walk_ins(result, slots, shop)

  slots[..slots.find_where(slot => is_for_walk_in(slot, shop)) else slots.size]
}

// The slots are in order of priority, which settles a tie.
fn first_opening(shop: Shop, slots: [Slot], now: Minute) -> Slot? {
  spec day = day_of(shop, now)
  proved require is_forecast(slots, day)
  claim if result is some(gap) {
    is_first_opening(gap, diary_of(slots, day), day)
  } else {
    has_no_opening(slots, day)
  }

  diary = diary_in(slots, shop)
  proof diary_ends_at_walk_ins(diary, slots, shop, now)
  proof forecast_has_diary(slots, day)
  var best: Slot? = none
  for at, own in diary {
    invariant is_first_among(best, diary[..at], diary, day)

    found = if shop.cards.first_where(it => own.job == :cut(it.id)) is some(card)
        and card.is_movable() {
      opening_for(card, own, diary, shop.team, now)
    } else {
      none
    }

    is_risky = found is some(gap) and could_cost_a_gap(gap, own, diary, shop, now)
    proof first_of_more(best, found, is_risky, at, diary, day)
    gap = found else continue
    if is_risky { continue }
    if best is some(first) and first.start <= gap.start { continue }
    best = gap
  }

  best
}

// The soonest gap within hours for an appointment whose slot is `own`, if it would gain by going
// there and nobody after it would lose theirs.
pub fn opening_for(card: Card, own: Slot, diary: [Slot], team: Team, now: Minute) -> Slot? {
  claim every day: Day {
    if is_booked_in(card, own, diary, day) and identical(day.team, team) and day.now == now {
      is_first_gap(result, own.job, diary, day)
    }
  }

  runs_over = team.overtime(own, now) > 0
  if own.start == ready_at(card, now) and not runs_over { return none }
  with_anyone = Card { ..card, order: Order { ..card.order, wanted: none }, penciled: none }
  gap = try next_turn(with_anyone, team, diary, now)
  gains = team.overtime(gap, now) == 0
    and (gap.start < own.start or (gap.start == own.start and runs_over))
  found = if gains and not holds_a_gap(own, diary) { some(gap) } else { none }
  prove every day: Day {
    if is_booked_in(card, own, diary, day) and identical(day.team, team) and day.now == now {
      is_first_gap(found, own.job, diary, day)
    }
  } by {
    if need_of_card(with_anyone, 0, team, now) is some(open) {
      turn_is_first_gap(gap, own, open, diary, day)
    }
  }

  found
}

// Whether someone behind `own` has a gap ahead of two back to back who outrank them. The second of
// those may only have been too long for the gap, and would take it if `own` left and it grew.
fn holds_a_gap(own: Slot, diary: [Slot]) -> Bool {
  claim every day: Day {
    if is_diary(diary, day) { result == guards_a_gap(own, diary, day) }
  }

  for at, early in diary {
    if early.barber != own.barber or early.start <= own.start { continue }
    passed = diary[..at].filter(it => it.barber == own.barber and it.start > early.start)
    if passed.any(first => passed.any(second => first.end == second.start)) { return true }
  }

  false
}

// Someone who leaves because of hours may have nobody just ahead of them. Whoever is behind them
// could then move up past their slot, and take the gap of someone who's been fitted in there.
fn could_cost_a_gap(gap: Slot, own: Slot, diary: [Slot], shop: Shop, now: Minute) -> Bool {
  spec day = day_of(shop, now)
  claim if is_diary(diary, day)
      and diary.has(own)
      and day.need(own.job)?.work is some(:service(..)) {
    result == (is_for_hours(gap, own, day) and is_passed(own, diary, day))
  }

  proof times_are_turns(shop, now)
  if own.start != gap.start and own.start != shop.team.workday(own.barber, now).start {
    return false
  }

  first = turn_time(shop, own.job) else return false
  lane = diary.filter(slot => slot.barber == own.barber)
  lane.any(early => {
    early.start < own.start and turn_time(shop, early.job) is some(third) and lane.any(later => {
      later.start > own.start
        and turn_time(shop, later.job) is some(second)
        and first <= second <= third
    })
  })
}

// An appointment that sits down, or a break that starts, keeps its time here, so that this lets
// nobody else move.
fn turn_time(shop: Shop, job: Job) -> Minute? {
  if job is :rest(id)
      and shop.breaks.first_where(it => it.id == id) is some(rest)
      and rest.has_started {
    return rest.was_due
  }

  if job is :cut(id) and shop.card(id) is some(card) and card.stage is :in_chair(_, since) {
    if since < try card.order.appointment { return none }
    return Card { ..card, stage: :waiting }.diary_time(shop.team)
  }

  diary_time(shop, job)
}

// The time in the diary that would put the gap's customer behind all that starts before the gap.
pub fn turn_behind(gap: Slot, slots: [Slot], shop: Shop) -> Minute {
  claim is_behind(result, gap, slots, shop)

  var turn = diary_time(shop, gap.job) else panic("only an appointment is moved")
  for slot in slots {
    if slot.barber != gap.barber or slot.start >= gap.start { continue }
    if diary_time(shop, slot.job) is some(at) { turn = max(turn, at + 1) }
  }

  turn
}

pub fn move_to(edit shop: Shop, gap: Slot, turn: Minute) {
  claim only_pencils_differ(old shop, shop) and is_moved(old shop, shop, gap, turn)

  if gap.job is :cut(id) { shop.pencil_in(id, gap.barber, turn: turn) }
}

// The time by which an appointment or a break that has yet to start takes its turn.
pub fn diary_time(shop: Shop, job: Job) -> Minute? {
  match job {
    :cut(id) =>
      (try shop.cards.first_where(it => it.id == id and it.is_pending())).diary_time(shop.team)
    :rest(id) => shop.breaks.first_where(it => it.id == id and not it.has_started)?.at
  }
}
