// Everything that the board knows, and the only ways in which it can change.
import json { Json }
import ./card { Card, Order }
import ./planner { Minute }
import ./team { Length, Team, has_learned }

part setup

// A break is due at `at`. Once it has started, `at` is when it did, and `was_due` is when it was
// due.
pub data Break is Json {
  key id: Int,
  barber: Int,
  at: Minute,
  minutes: Length,
  has_started: Bool,
  was_due: Minute? = none,
}

pub table Refusal | reason: Str {
  gone            | "That's no longer on the board."
  not_offered     | "No barber who's in today matches that card."
  not_in          | "That barber isn't in today."
  chair_taken     | "That barber already has someone in the chair."
  already_seated  | "That customer has already sat down."
  not_seated      | "Only someone who's in the chair can be done."
  already_done    | "That cut is done. Use Undo if it was a mistake."
  double_booked   | "That appointment doesn't fit the barber's day."
  no_time         | "There's no time for that today."
  in_use          | "A customer on the board still needs that."
  mid_cut         | "Finish the cut that's in the chair first."
  name_taken      | "That name is taken."
  time_passed     | "That time has already passed."
  finish_too_soon | "The finish has to be later than the start."
}

// The order of `cards` is the order of the line.
pub type Shop {
  pub readonly team: Team,
  pub readonly cards: List<Card> = [],
  pub readonly breaks: List<Break> = [],
  next_id: Int = 1,
}
  claim every card in @cards { card.id < @next_id }
  claim every barber in @team.barbers { barber.id < @next_id }
  // allow(slow-guard): The board holds one day's cards.
  claim every i, a in @cards {
    every j, b in @cards { i == j or a.id != b.id }
  }
  // allow(slow-guard): A shop has a handful of barbers.
  claim every i, a in @team.barbers {
    every j, b in @team.barbers { i == j or a.id != b.id }
  }
  claim every rest in @breaks { rest.id < @next_id }
  // allow(slow-guard): The board holds one day's breaks.
  claim every i, a in @breaks {
    every j, b in @breaks { i == j or a.id != b.id }
  }
  // No chair has two customers in it.
  // allow(slow-guard): The board holds one day's cards.
  claim every i, a in @cards {
    every j, b in @cards { i == j or a.chair() is none or a.chair() != b.chair() }
  }
  // Whoever is in a chair is with a barber who's in today, and offers their service.
  claim every card in @cards {
    if card.chair() is some(barber) { @team.can_do(barber, card.order.service) }
  }
  // A service stays on the menu until everyone who asked for it is done.
  // allow(slow-guard): A menu has a handful of services.
  claim every card in @cards {
    card.stage is :done(..) or any service in @team.services { service.id == card.order.service }
  }
  // Nobody is passed in the line, except by the moves that send a latecomer to its end.
  claim every method except [wait, step_out, seat, rejoin_if_late] {
    nobody_is_passed(old @cards, @cards)
  }
  // Only a finished cut changes the times that a barber's pace comes from.
  claim every method except [finish] { keeps_timings(old @team, @team) }
  // No change leaves a break with a barber who isn't in. A shop that was saved earlier may have
  // one.
  claim every method {
    if are_all_in(old @breaks, old @team) { are_all_in(@breaks, @team) }
  }

pub Shop is Json

pub fn Shop.new(team: Team) -> Shop {
  require every i, a in team.barbers {
    every j, b in team.barbers { i == j or a.id != b.id }
  }

  ids = team.barbers.map(it => it.id) + team.services.map(it => it.id)
  Shop { team, next_id: (ids.max() else 0) + 1 }
}

pub fn Shop.card(self, id: Int) -> read Card? { @cards.first_where(card => card.id == id) }

pub fn Shop.customer_of(self, barber: Int) -> read Card? {
  @cards.first_where(card => card.chair() == barber)
}

pub fn Shop.running_break(self, barber: Int, now: Minute) -> read Break? {
  @breaks.first_where(it => it.barber == barber and it.is_running(now))
}

// Whether the barber has nobody in the chair, and isn't on a break.
pub fn Shop.is_chair_free(self, barber: Int, now: Minute) -> Bool {
  @customer_of(barber) is none and @running_break(barber, now) is none
}

fn Shop.position(self, id: Int) -> Size {
  @cards.find_where(card => card.id == id) else fail Refusal.gone
}

spec fn line(cards: [Card]) -> [Int] { cards.map(card => card.id) }

spec fn without(cards: [Card], id: Int) -> [Card] { cards.filter(card => card.id != id) }

// Whether everyone who's ahead of a card from `before` was ahead of it then too.
spec fn nobody_is_passed(before: [Card], after: [Card]) -> Bool {
  every was, card in before {
    every place, same in after {
      if same.id == card.id {
        every ahead in after[..place] {
          any other in before[..was] { other.id == ahead.id }
        }
      }
    }
  }
}

spec fn keeps_timings(before: Team, after: Team) -> Bool {
  every was in before.barbers {
    every barber in after.barbers {
      barber.id != was.id or identical(barber.timings, was.timings)
    }
  }
}

spec fn are_all_in(breaks: [Break], team: Team) -> Bool {
  every rest in breaks {
    any barber in team.barbers { barber.id == rest.barber and barber.is_in }
  }
}

spec fn is_held(cards: [Card], id: Int, now: Minute) -> Bool {
  every card in cards { card.id != id or not card.has_lost_place(now) }
}

// The id that the next card would get.
pub spec fn Shop.coming_id(self) -> Int { @next_id }

// Adds a card at the end of the line, and returns its id.
pub fn Shop.add(edit self, order: Order, now: Minute) -> ignorable Int {
  claim if succeeds { line(@cards) == line(old @cards) + [result] }
  claim if succeeds { result == old @coming_id() } else { identical(self, old self) }

  if @team.choices(order.service, order.wanted).is_empty() { fail Refusal.not_offered }
  if order.appointment is some(at) and at < now { fail Refusal.time_passed }
  stage: card.Stage = if order.appointment is none { :waiting } else { :booked }
  @cards.push(Card { id: @next_id, order, stage, added: now })
  @next_id += 1
  @next_id - 1
}

// Changes what a customer is asking for, and keeps their place.
pub fn Shop.amend(edit self, id: Int, order: Order, now: Minute) {
  claim line(@cards) == line(old @cards)
  claim succeeds == old @can_amend(id, order, now)

  at = @position(id)
  earlier = copy @cards[at].order
  if not @cards[at].is_pending() { fail Refusal.already_seated }
  if @team.choices(order.service, order.wanted).is_empty() { fail Refusal.not_offered }
  if (order.appointment is none) != (earlier.appointment is none) { fail Refusal.gone }
  if order.appointment is some(time) and earlier.appointment != time and time < now {
    fail Refusal.time_passed
  }

  @cards[at].order = order
  if order.wanted != earlier.wanted {
    // An appointment that changes to anyone starts out with the barber that it had asked for.
    @cards[at].penciled = if @cards[at].is_movable() { earlier.wanted } else { none }
  }

  if (order.wanted, order.appointment) != (earlier.wanted, earlier.appointment) {
    @cards[at].penciled_rank = none
  }

  if (order.service, order.wanted) != (earlier.service, earlier.wanted) { @cards[at].quoted = none }
}

// A walk-in stays a walk-in, and an appointment keeps its time or gets one that's still to come.
pub spec fn Shop.can_amend(self, id: Int, order: Order, now: Minute) -> Bool {
  @team.can_serve(order.service, order.wanted) and any card in @cards {
    was = card.order.appointment
    card.id == id
      and card.is_pending()
      and (order.appointment == was
        or (was is not none and order.appointment is some(at) and at >= now))
  }
}

pub fn Shop.set_quote(edit self, id: Int, start: Minute?) {
  claim line(@cards) == line(old @cards)

  if edit @cards.first_where(card => card.id == id) is some(card) { card.quoted = start }
}

// Pencils in a barber for an appointment that takes anyone. Any other card is left alone.
pub fn Shop.pencil_in(edit self, id: Int, barber: Int, rank: Minute? = none) {
  claim identical(@team, old @team) and identical(@breaks, old @breaks)
  claim @coming_id() == old @coming_id()
  claim identical(@cards, (old @cards).map(card => {
    if card.id == id and card.is_movable() {
      Card { ..card, penciled: barber, penciled_rank: rank }
    } else {
      card
    }
  }))

  if edit @cards.first_where(card => card.id == id and card.is_movable()) is some(card) {
    (card.penciled, card.penciled_rank) = (barber, rank)
  }
}

// Whether the line is as it was, except that this card is at its end if it had lost its place.
pub spec fn keeps_line(before: [Card], after: [Card], id: Int, now: Minute) -> Bool {
  line(after)
    == if is_held(before, id, now) { line(before) } else { line(without(before, id)) + [id] }
}

// Whether the card with this id is at this stage, with the order that it had, and every other is as
// it was. Losing their place costs a customer their appointment.
spec fn has_moved(before: [Card], after: [Card], id: Int, stage: card.Stage, now: Minute) -> Bool {
  every was in before {
    order = if was.has_lost_place(now) {
      Order { ..was.order, appointment: none }
    } else {
      was.order
    }

    if was.id == id {
      any moved in after {
        moved.id == id and moved.stage == stage and moved.order == order
      }
    } else {
      after.has(was)
    }
  }
}

// Whether the card at `place` has gone from waiting to this stage, and nothing else has changed.
pub spec fn has_gone_to(stage: card.Stage, shop: Shop, after: Shop, place: Size) -> Bool {
  place < shop.cards.size
    and shop.cards[place].stage is :waiting
    and identical(after.team, shop.team)
    and identical(after.breaks, shop.breaks)
    and after.cards.size == shop.cards.size
    and every at, card in shop.cards {
      identical(after.cards[at], if at == place { Card { ..card, stage } } else { card })
    }
}

proof fn without_one(cards: [Card], at: Size) {
  require at < cards.size and every place, card in cards { place == at or card.id != cards[at].id }
  claim identical(without(cards, cards[at].id), cards[..at] + cards[at + 1..])
}

// Someone who has lost their place starts again, as a walk-in at the end of the line. Returns the
// card's position afterward.
fn Shop.rejoin_if_late(edit self, at: Size, now: Minute) -> Size {
  require at < @cards.size
  claim keeps_line(old @cards, @cards, (old @cards)[at].id, now)

  if not @cards[at].has_lost_place(now) { return at }
  proof without_one(@cards, at)
  late = @cards.remove(at)
  @cards.push(Card {
    id: late.id,
    order: Order { ..late.order, appointment: none },
    stage: :waiting,
    added: now,
    penciled: none,
    penciled_rank: none,
  })

  @cards.size - 1
}

// Moves a card to Waiting, when a customer comes back, checks in, or was seated by mistake.
pub fn Shop.wait(edit self, id: Int, now: Minute) {
  claim if succeeds { keeps_line(old @cards, @cards, id, now) } else { identical(self, old self) }
  claim succeeds == any card in old @cards { card.id == id and card.stage is not :done(..) }
  claim if succeeds { has_moved(old @cards, @cards, id, :waiting, now) }

  at = @position(id)
  if @cards[at].stage is :done(..) { fail Refusal.already_done }
  place = @rejoin_if_late(at, now)
  @cards[place].stage = :waiting
}

// Holds a customer's place until `back_by`. If they're out already, this agrees on a new time. The
// page has to call `hold_place` in stepping_out.stet instead, which also sees to their quote.
pub fn Shop.step_out(edit self, id: Int, back_by: Minute, now: Minute) {
  claim if succeeds { keeps_line(old @cards, @cards, id, now) } else { identical(self, old self) }
  claim if succeeds {
    has_moved(old @cards, @cards, id, :stepped_out(back_by), now)
  }

  claim succeeds
    == (back_by >= now and any card in old @cards { card.id == id and card.is_pending() })
  claim identical(@team, old @team) and identical(@breaks, old @breaks)
  claim if succeeds and is_held(old @cards, id, now) {
    @cards.size == old @cards.size and every at, card in old @cards {
      identical(
        @cards[at],
        if card.id == id { Card { ..card, stage: :stepped_out(back_by) } } else { card },
      )
    }
  }

  at = @position(id)
  if not @cards[at].is_pending() { fail Refusal.already_seated }
  if back_by < now { fail Refusal.time_passed }
  place = @rejoin_if_late(at, now)
  @cards[place].stage = :stepped_out(back_by)
}

// Seats a customer with any barber who can serve them, which ends that barber's break. The page
// has to call `seat` in seating.stet instead, or following a suggestion could change others' slots.
pub fn Shop.seat(edit self, id: Int, barber: Int, now: Minute) {
  claim succeeds
    == (old @customer_of(barber) is none and any card in old @cards {
      card.id == id and card.is_pending() and @team.can_do(barber, card.order.service)
    })

  claim if old @running_break(barber, now) is none { identical(@breaks, old @breaks) }
  claim if succeeds and old @running_break(barber, now) is some(ended) {
    identical(@breaks, (old @breaks).filter(rest => rest.id != ended.id))
  }

  claim if succeeds { keeps_line(old @cards, @cards, id, now) } else { identical(self, old self) }
  claim if succeeds {
    has_moved(old @cards, @cards, id, :in_chair(barber, now), now)
  }

  claim identical(@team, old @team)
  claim every at, card in old @cards {
    if succeeds and card.id == id and card.stage is :waiting {
      identical(
        @cards,
        (old @cards)[..at]
          + [Card { ..card, stage: :in_chair(barber, now) }]
          + (old @cards)[at + 1..],
      )
    }
  }

  at = @position(id)
  if not @cards[at].is_pending() { fail Refusal.already_seated }
  if not @team.can_do(barber, @cards[at].order.service) { fail Refusal.not_offered }
  if @customer_of(barber) is not none { fail Refusal.chair_taken }
  place = @rejoin_if_late(at, now)
  @cards[place].stage = :in_chair(barber, now)
  if @running_break(barber, now)?.id is some(ended) { @drop_break(ended) }
}

// Frees the chair, and learns from how long the cut took.
pub fn Shop.finish(edit self, id: Int, now: Minute) {
  claim line(@cards) == line(old @cards)
  claim succeeds == any card in old @cards { card.id == id and card.stage is :in_chair(..) }
  claim if fails { identical(self, old self) }
  claim every card in old @cards {
    if card.id == id and card.stage is :in_chair(barber, since) {
      has_moved(old @cards, @cards, id, :done(barber, since, max(since, now)), now)
    }
  }

  // The cut teaches the barber who gave it, about that service, and nobody else.
  claim @team.barbers.size == old @team.barbers.size
  claim every card in old @cards {
    if card.id == id
        and card.stage is :in_chair(barber, since)
        and (old @team).service(card.order.service) is some(service) {
      every at, was in old @team.barbers {
        if was.id == barber {
          has_learned(was, @team.barbers[at], service, now - since)
        } else {
          identical(@team.barbers[at], was)
        }
      }
    }
  }

  at = @position(id)
  :in_chair(barber, since) = @cards[at].stage else fail Refusal.not_seated
  @cards[at].stage = :done(barber, since, max(since, now))
  service = copy @team.service(@cards[at].order.service) else return
  if edit @team.barbers.first_where(it => it.id == barber) is some(timed) {
    timed.learn(service, now - since)
  }
}

pub fn Shop.remove(edit self, id: Int) {
  claim succeeds == any card in old @cards { card.id == id }
  claim identical(@cards, without(old @cards, id))

  _ = @cards.remove(@position(id))
}

pub fn Break.is_running(self, now: Minute) -> Bool { @has_started and now < @at + @minutes }

pub fn Shop.plan_break(
  edit self,
  barber: Int,
  at: Minute,
  minutes: Length,
  now: Minute,
) -> ignorable Int {
  claim identical(@cards, old @cards)

  is_in = @team.barber(barber)?.is_in else fail Refusal.gone
  if not is_in { fail Refusal.not_in }
  if at < now { fail Refusal.time_passed }
  @breaks.push(Break { id: @next_id, barber, at, minutes, has_started: false })
  @next_id += 1
  @next_id - 1
}

pub spec fn started(rest: Break, now: Minute) -> Break {
  Break { ..rest, at: now, has_started: true, was_due: rest.at }
}

// Whether this barber's break has just started, any that they'd started before is gone, and nothing
// else has changed.
pub spec fn has_begun(shop: Shop, after: Shop, id: Int, barber: Int, now: Minute) -> Bool {
  identical(after.team, shop.team)
    and identical(after.cards, shop.cards)
    and (any rest in shop.breaks {
      rest.id == id and rest.barber == barber and not rest.has_started
    })
    and identical(
      after.breaks,
      shop.breaks
        .map(it => if it.id == id { started(it, now) } else { it })
        .filter(it => it.id == id or it.barber != barber or not it.has_started),
    )
}

// A break runs for its whole length, however late it starts. The page has to call `start_break` in
// seating.stet instead, or starting a break could change others' slots.
pub fn Shop.start_break(edit self, id: Int, now: Minute) {
  claim identical(@cards, old @cards)
  claim every rest in old @breaks {
    if rest.id == id and not rest.has_started and old @customer_of(rest.barber) is none {
      succeeds and has_begun(old self, self, id, rest.barber, now)
    }
  }

  at = @breaks.find_where(it => it.id == id and not it.has_started) else fail Refusal.gone
  barber = @breaks[at].barber
  if @customer_of(barber) is not none { fail Refusal.chair_taken }
  @breaks[at] = Break { ..@breaks[at], at: now, has_started: true, was_due: @breaks[at].at }
  prove identical(@breaks, (old @breaks).map(it => if it.id == id { started(it, now) } else { it }))
  @breaks.retain(it => it.id == id or it.barber != barber or not it.has_started)
}

// Cancels a break, or ends it early.
pub fn Shop.drop_break(edit self, id: Int) {
  claim identical(@cards, old @cards)

  @breaks.retain(it => it.id != id)
}
