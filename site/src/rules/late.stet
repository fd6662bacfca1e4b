// Moves an appointment that takes anyone to another barber, when that's sooner and makes no other
// appointment or break later.
import ./card { Card, Order }
import ./forecast { as_penciled, ready_at, slot_of }
import ./planner { Job, Minute, Request, Slot, best_slot }
import ./shop { Shop }
import ./team { Team }

// A forecast, and the shop with everyone who takes anyone penciled in as it has them.
pub data Settled { shop: Shop, slots: List<Slot> }

// Makes one move at a time, since each can bring others forward or leave them an opening.
pub fn settle(shop: Shop, now: Minute) -> Settled {
  var settled = copy shop, slots = as_penciled(shop, now)
  pencil_in_strays(edit settled, slots)
  while first_opening(settled, slots, now) is some(gap) {
    move_to(edit settled, gap, slots)
    slots = as_penciled(settled, now)
  }

  Settled { shop: settled, slots }
}

// The shop in which to give a card a new order. An appointment that gives up its barber could take
// the opening that another has moved to, so then the others are penciled in first.
pub fn ready_for_edit(shop: Shop, id: Int, order: Order, now: Minute) -> Shop {
  is_giving_up = order.appointment is not none
    and order.wanted is none
    and shop.card(id)?.order.wanted is not none
  if is_giving_up { settle(shop, now).shop } else { shop }
}

// Someone who has no barber, as when theirs has gone home, starts out with the one who's planned.
fn pencil_in_strays(edit shop: Shop, slots: [Slot]) {
  for card in shop.cards.filter(it => it.is_movable() and it.penciled_with(shop.team) is none) {
    if slot_of(slots, card.id) is some(slot) { shop.pencil_in(card.id, slot.barber) }
  }
}

pub fn is_for_walk_in(slot: Slot, shop: Shop) -> Bool {
  shop.cards.any(
    card => slot.job == :cut(card.id) and card.is_pending() and card.order.appointment is none
  )
}

// The start of a forecast, up to the walk-ins, who give way to it.
pub fn diary_in(slots: [Slot], shop: Shop) -> List<Slot> {
  slots[..slots.find_where(slot => is_for_walk_in(slot, shop)) else slots.size]
}

// The slots are in order of priority, which settles a tie.
fn first_opening(shop: Shop, slots: [Slot], now: Minute) -> Slot? {
  diary = diary_in(slots, shop)
  diary
    .filter_map(own => {
      card = try shop.cards.first_where(it => own.job == :cut(it.id))
      if card.is_movable() { opening_for(card, own, diary, shop.team, now) } else { none }
    })
    .min_by(gap => gap.start)
}

// The soonest gap in the diary for an appointment whose slot is `own`, if it would gain by going
// there and is free to.
pub fn opening_for(card: Card, own: Slot, diary: [Slot], team: Team, now: Minute) -> Slot? {
  ready = ready_at(card, now)
  if own.start == ready { return none }
  choices = team.choices(card.order.service, none)
  gap = try best_slot(Request { job: own.job, ready, choices }, diary)
  if gap.start < own.start and not holds_a_gap(own, diary) { gap } else { none }
}

// Whether someone behind `own` has a gap ahead of two back to back who outrank them. The second of
// those may only have been too long for the gap, and would take it if `own` left and it grew.
fn holds_a_gap(own: Slot, diary: [Slot]) -> Bool {
  behind = diary.filter(it => it.barber == own.barber and it.start > own.start)
  for at, early in behind {
    passed = behind[..at].filter(it => it.start > early.start)
    if passed.any(first => passed.any(second => first.end == second.start)) { return true }
  }

  false
}

// Pencils a customer in for this slot, behind all that its barber has planned before it.
pub fn move_to(edit shop: Shop, gap: Slot, slots: [Slot]) {
  :cut(id) = gap.job else panic("a break has just one barber")
  var turn = diary_time(shop, gap.job) else panic("only an appointment is moved")
  for slot in slots {
    if slot.barber != gap.barber or slot.start >= gap.start { continue }
    if diary_time(shop, slot.job) is some(at) { turn = max(turn, at + 1) }
  }

  shop.pencil_in(id, gap.barber, turn: turn)
}

// The time by which an appointment or a break that has yet to start takes its turn.
pub fn diary_time(shop: Shop, job: Job) -> Minute? {
  match job {
    :cut(id) =>
      (try shop.cards.first_where(it => it.id == id and it.is_pending())).diary_time(shop.team)
    :rest(id) => shop.breaks.first_where(it => it.id == id and not it.has_started)?.at
  }
}
