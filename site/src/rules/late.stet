// Moves an appointment that takes anyone to another barber, when that's sooner or gets it within
// hours, and makes no other appointment or break later. `has_to_stay` has the two exceptions.
import ./card { Card, Order }
import ./forecast { as_penciled, next_slot, ready_at, slot_of }
import ./openings {
  Draft, Drafts, are_drafts, diary_of, follows, is_back_to_back_exception, has_moved_to,
  has_no_opening, is_first_opening, is_for_hours, is_opening, is_passed, is_penciled_in,
  is_better_gap, is_taken_before, settles,
}
import ./planner { Job, Minute, Slot }
import ./shop { Shop }
import ./team { Team }
import ./turns { Day, day_of, is_forecast }

part proofs/late

// A forecast, and the shop with everyone who takes anyone penciled in as it has them.
pub data Settled { shop: Shop, slots: List<Slot> }

// Makes one move at a time, since each can bring others forward or leave them an opening.
pub fn settle(shop: Shop, now: Minute) -> Settled {
  claim has_settled(result, shop, now)

  var settled = copy shop, slots = as_penciled(shop, now)
  pencil_in_strays(edit settled, slots)
  proof strays_keep_forecast(shop, settled, slots, now)
  spec var drafts = Drafts { all: [Draft { day: day_of(settled, now), slots, taken: none }] }
  while first_opening(settled, slots, now) is some(gap) {
    // Only the pencils change, and the slots are always their forecast.
    invariant only_pencils_differ(shop, settled) and is_forecast(slots, day_of(settled, now))

    // The drafts are the steps that openings.stet describes.
    invariant have_reached(drafts, day_of(shop, now), day_of(settled, now), slots)

    spec (last, last_slots) = (settled, slots)
    rank = rank_behind(gap, slots, settled)
    move_to(edit settled, gap, rank)
    slots = as_penciled(settled, now)
    spec draft = Draft { day: day_of(settled, now), slots, taken: gap }
    proof move_follows_rules(last, settled, gap, rank, last_slots, now)
    proof one_more_draft(drafts, day_of(shop, now), day_of(last, now), last_slots, draft)
    spec drafts = Drafts { all: drafts.all + [draft] }
  }

  Settled { shop: settled, slots }
}

pub spec fn has_settled(settled: Settled, shop: Shop, now: Minute) -> Bool {
  only_pencils_differ(shop, settled.shop)
    and is_forecast(settled.slots, day_of(settled.shop, now))
    and settles(day_of(shop, now), day_of(settled.shop, now), settled.slots)
}

pub spec fn only_pencils_differ(before: Shop, after: Shop) -> Bool {
  identical(after.team, before.team)
    and identical(after.breaks, before.breaks)
    and after.coming_id() == before.coming_id()
    and before.cards.size == after.cards.size
    and every at, card in before.cards {
      same = after.cards[at]
      identical(
        same,
        if card.is_movable() {
          Card { ..card, penciled: same.penciled, penciled_rank: same.penciled_rank }
        } else {
          card
        },
      )
    }
}

// Someone who has no barber, as when theirs has gone home, starts out with the one who's planned.
fn pencil_in_strays(edit shop: Shop, slots: [Slot]) {
  claim only_pencils_differ(old shop, shop)
  claim every at, card in (old shop).cards {
    identical(shop.cards[at], with_barber(card, shop.team, slots))
  }

  for place in 0..shop.cards.size {
    invariant every at, card in (old shop).cards {
      identical(shop.cards[at], if at < place { with_barber(card, shop.team, slots) } else { card })
    }

    card = shop.cards[place]
    if not card.is_movable() or card.penciled_with(shop.team) is not none { continue }
    id = card.id
    if slot_of(slots, id) is some(slot) { shop.pencil_in(id, slot.barber) }
  }
}

pub fn is_for_walk_in(slot: Slot, shop: Shop) -> Bool {
  shop.cards.any(
    card => slot.job == :cut(card.id) and card.is_pending() and card.order.appointment is none
  )
}

// The start of a forecast, up to the walk-ins, who give way to it.
pub fn diary_in(slots: [Slot], shop: Shop) -> List<Slot> {
  claim is_up_to_walk_ins(result, slots, shop)

  slots[..slots.find_where(slot => is_for_walk_in(slot, shop)) else slots.size]
}

// The slots are in order of priority, which settles a tie.
fn first_opening(shop: Shop, slots: [Slot], now: Minute) -> Slot? {
  spec day = day_of(shop, now)
  proved require is_forecast(slots, day)
  claim if result is some(gap) {
    is_first_opening(gap, diary_of(slots, day), day)
  } else {
    has_no_opening(slots, day)
  }

  diary = diary_in(slots, shop)
  proof diary_ends_at_walk_ins(diary, slots, shop, now)
  proof forecast_has_diary(slots, day)
  var best: Slot? = none
  for at, own in diary {
    invariant is_first_among(best, diary[..at], diary, day)

    found = if shop.cards.first_where(it => own.job == :cut(it.id)) is some(card)
        and card.is_movable() {
      better_gap(card, own, diary, shop.team, now)
    } else {
      none
    }

    stays = found is some(gap) and has_to_stay(own, gap, diary, shop, now)
    proof first_of_more(best, found, stays, at, diary, day)
    gap = found else continue
    if stays { continue }
    if best is some(first) and first.start <= gap.start { continue }
    best = gap
  }

  best
}

// Whether an appointment might have an opening if it took anyone. This is much quicker to see than
// a forecast is to make. It leaves out the hours exception, which needs everyone penciled in.
pub fn may_have_opening(card: Card, own: Slot, diary: [Slot], team: Team, now: Minute) -> Bool {
  claim every day: Day {
    if is_booked_in(card, own, diary, day) and identical(day.team, team) and day.now == now {
      result != is_first_gap(none, own.job, diary, day)
    }
  }

  better_gap(card, own, diary, team, now) is not none and not shields_from_back_to_back(own, diary)
}

// The soonest gap within hours for an appointment whose slot is `own`, if it would gain by going
// there. It's an opening unless the appointment has to stay.
fn better_gap(card: Card, own: Slot, diary: [Slot], team: Team, now: Minute) -> Slot? {
  claim every day: Day {
    if is_booked_in(card, own, diary, day) and identical(day.team, team) and day.now == now {
      is_first_gap(unless_back_to_back(result, own, diary, day), own.job, diary, day)
    }
  }

  runs_over = team.overtime(own, now) > 0
  if own.start == ready_at(card, now) and not runs_over { return none }
  with_anyone = Card { ..card, order: Order { ..card.order, wanted: none }, penciled: none }
  gap = try next_slot(with_anyone, team, diary, now)
  gains = team.overtime(gap, now) == 0
    and (gap.start < own.start or (gap.start == own.start and runs_over))
  found = if gains { some(gap) } else { none }
  prove every day: Day {
    if is_booked_in(card, own, diary, day) and identical(day.team, team) and day.now == now {
      is_first_gap(unless_back_to_back(found, own, diary, day), own.job, diary, day)
    }
  } by {
    if need_of_card(with_anyone, 0, team, now) is some(open) {
      turn_is_first_gap(gap, own, open, diary, day)
    }
  }

  found
}

// The two exceptions, in which an appointment doesn't leave `own` for a better gap. In both,
// leaving could cost someone who has been fitted in their gap.
fn has_to_stay(own: Slot, gap: Slot, diary: [Slot], shop: Shop, now: Minute) -> Bool {
  spec day = day_of(shop, now)
  claim if is_diary(diary, day)
      and diary.has(own)
      and day.need(own.job)?.work is some(:service(..)) {
    result
      == (is_back_to_back_exception(own, diary, day)
        or (is_for_hours(gap, own, day) and is_passed(own, diary, day)))
  }

  proof started_jobs_keep_ranks(shop, now)
  shields_from_back_to_back(own, diary)
    or (would_leave_for_hours(own, gap, shop.team, now) and is_overtaken(own, diary, shop))
}

// The back-to-back exception: someone behind `own` is fitted in ahead of two back to back who
// outrank them. The follower may only have been too long for that gap, and would take it if `own`
// left and it grew.
fn shields_from_back_to_back(own: Slot, diary: [Slot]) -> Bool {
  claim every day: Day {
    if is_diary(diary, day) { result == is_back_to_back_exception(own, diary, day) }
  }

  for at, fitted_in in diary {
    if fitted_in.barber != own.barber or fitted_in.start <= own.start { continue }
    passed = diary[..at].filter(it => it.barber == own.barber and it.start > fitted_in.start)
    if passed.any(leader => passed.any(follower => leader.end == follower.start)) { return true }
  }

  false
}

// The hours exception is for someone who'd take a start that's only as soon, or would leave the
// slot at their barber's start. They may have nobody just ahead of them.
fn would_leave_for_hours(own: Slot, gap: Slot, team: Team, now: Minute) -> Bool {
  own.start == gap.start or own.start == team.workday(own.barber, now).start
}

// It applies if someone who ranks no sooner is fitted in ahead of both `own` and another behind it.
// That other could move up past the slot that's left, and take the gap.
fn is_overtaken(own: Slot, diary: [Slot], shop: Shop) -> Bool {
  own_rank = rank_even_if_started(shop, own.job) else return false
  lane = diary.filter(slot => slot.barber == own.barber)
  lane.any(fitted_in => {
    fitted_in.start < own.start
      and rank_even_if_started(shop, fitted_in.job) is some(fitted_in_rank)
      and lane.any(behind => {
        behind.start > own.start
          and rank_even_if_started(shop, behind.job) is some(behind_rank)
          and own_rank <= behind_rank <= fitted_in_rank
      })
  })
}

// The rank of an appointment or a break that has yet to start. A break ranks by when it's due.
pub fn pending_rank(shop: Shop, job: Job) -> Minute? {
  match job {
    :cut(id) =>
      (try shop.cards.first_where(it => it.id == id and it.is_pending())).diary_rank(shop.team)
    :rest(id) => shop.breaks.first_where(it => it.id == id and not it.has_started)?.at
  }
}

// The same, but an appointment that has sat down, or a break that has started, keeps the rank that
// it had, so that starting it lets nobody else move. One who sat down early has none.
fn rank_even_if_started(shop: Shop, job: Job) -> Minute? {
  if job is :rest(id)
      and shop.breaks.first_where(it => it.id == id) is some(rest)
      and rest.has_started {
    return rest.was_due
  }

  if job is :cut(id) and shop.card(id) is some(card) and card.stage is :in_chair(_, since) {
    if since < try card.order.appointment { return none }
    return Card { ..card, stage: :waiting }.diary_rank(shop.team)
  }

  pending_rank(shop, job)
}

// The rank that would put the gap's customer behind all that starts before the gap.
pub fn rank_behind(gap: Slot, slots: [Slot], shop: Shop) -> Minute {
  claim is_behind(result, gap, slots, shop)

  var rank = pending_rank(shop, gap.job) else panic("only an appointment is moved")
  for slot in slots {
    if slot.barber != gap.barber or slot.start >= gap.start { continue }
    if pending_rank(shop, slot.job) is some(at) { rank = max(rank, at + 1) }
  }

  rank
}

pub fn move_to(edit shop: Shop, gap: Slot, rank: Minute) {
  claim only_pencils_differ(old shop, shop) and is_moved(old shop, shop, gap, rank)

  if gap.job is :cut(id) { shop.pencil_in(id, gap.barber, rank: rank) }
}
