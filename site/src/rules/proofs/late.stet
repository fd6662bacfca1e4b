part of late

// The proof that the code moves those whom openings.stet says to.
import ../openings {
  improves_on, is_firm, is_hours_exception, runs_over, time_behind, lasting_rank,
}
import ../turns { Need, Rank, is_free, is_turn, need_of_card, takes }
import ./changes { forecast_stays, jobs_are_distinct, keeps_need, needs_by_card, needs_by_place }

// Whether these are slots for the diary, each for its own job, in order of priority.
spec fn is_diary(diary: [Slot], day: Day) -> Bool {
  (every slot in diary { is_firm(slot.job, day) }) and every i, a in diary {
    every j, b in diary {
      day.goes_before(a.job, b.job) == (i < j) and (i == j or a.job != b.job)
    }
  }
}

pub proof fn forecast_has_diary(slots: [Slot], day: Day) {
  require is_forecast(slots, day)
  claim is_diary(diary_of(slots, day), day)

  diary = diary_of(slots, day)
  prove every later in 0..diary.size {
    every earlier in 0..later { day.goes_before(diary[earlier].job, diary[later].job) }
  }
}

pub spec fn is_up_to_walk_ins(diary: [Slot], slots: [Slot], shop: Shop) -> Bool {
  diary.size <= slots.size
    and diary == slots[..diary.size]
    and (every slot in diary { not is_for_walk_in(slot, shop) })
    and (diary.size == slots.size or is_for_walk_in(slots[diary.size], shop))
}

pub proof fn diary_ends_at_walk_ins(diary: [Slot], slots: [Slot], shop: Shop, now: Minute) {
  spec day = day_of(shop, now)

  require is_forecast(slots, day) and is_up_to_walk_ins(diary, slots, shop)

  claim diary == diary_of(slots, day)

  count = diary.size
  needs_by_place(shop, now)
  prove every slot in slots[count..] { not is_firm(slot.job, day) }
}

// Whether `found` is the first of the gaps that this job could leave for, or there are none.
pub spec fn is_first_gap(found: Slot?, job: Job, diary: [Slot], day: Day) -> Bool {
  (if found is some(gap) { gap.job == job and is_better_gap(gap, diary, day) })
    and every other: Slot {
      if other.job == job and is_better_gap(other, diary, day) {
        found is some(gap) and is_taken_before(gap, other, day)
      }
    }
}

spec fn unless_back_to_back(found: Slot?, own: Slot, diary: [Slot], day: Day) -> Slot? {
  if is_back_to_back_exception(own, diary, day) { none } else { found }
}

// Whether `own` is this card's slot in the day's diary.
pub spec fn is_booked_in(card: Card, own: Slot, diary: [Slot], day: Day) -> Bool {
  is_diary(diary, day)
    and diary.has(own)
    and own.job == :cut(card.id)
    and day.team.has_distinct_ids()
    and turns.has_place(card, day.now)
    and need_of_card(card, 0, day.team, day.now) is some(own_need)
    and day.need(own.job) is some(need)
    and (need.ready, need.work) == (own_need.ready, own_need.work)
}

proof fn turn_is_first_gap(gap: Slot, own: Slot, need: Need, diary: [Slot], day: Day) {
  require is_diary(diary, day) and diary.has(own) and gap.job == own.job
  require day.need(own.job) is some(own_need)
    and (own_need.ready, own_need.work) == (need.ready, need.work)
  require need.work is :service(..) and need.barber is none and is_turn(gap, need, day.team, diary)
  claim is_first_gap(
    if not runs_over(gap, day)
        and improves_on(gap, own, day)
        and not is_back_to_back_exception(own, diary, day) {
      some(gap)
    } else {
      none
    },
    own.job,
    diary,
    day,
  )
}

// Whether `found` is the first opening of the customers who have these slots, or they have none.
spec fn is_first_among(found: Slot?, owners: [Slot], diary: [Slot], day: Day) -> Bool {
  (if found is some(gap) {
    is_opening(gap, diary, day) and any own in owners { own.job == gap.job }
  })
    and every other: Slot {
      if is_opening(other, diary, day) and any own in owners { own.job == other.job } {
        found is some(gap) and is_taken_before(gap, other, day)
      }
    }
}

proof fn first_of_more(best: Slot?, found: Slot?, stays: Bool, at: Size, diary: [Slot], day: Day) {
  require is_diary(diary, day) and at < diary.size and is_first_among(best, diary[..at], diary, day)
  require if day.need(diary[at].job) is some(need) and need.is_movable {
    is_first_gap(unless_back_to_back(found, diary[at], diary, day), diary[at].job, diary, day)
  } else {
    found is none
  }

  require stays
    == (found is some(gap)
      and (is_back_to_back_exception(diary[at], diary, day)
        or (is_for_hours(gap, diary[at], day) and is_passed(diary[at], diary, day))))
  claim is_first_among(
    if found is some(gap) and not stays and (if best is some(first) { gap.start < first.start }) {
      found
    } else {
      best
    },
    diary[..at + 1],
    diary,
    day,
  )
}

spec fn with_barber(card: Card, team: Team, slots: [Slot]) -> Card {
  if not card.is_movable() or card.penciled_with(team) is not none { return card }
  slot = slots.first_where(it => it.job == :cut(card.id)) else return card
  Card { ..card, penciled: slot.barber, penciled_rank: none }
}

proof fn strays_keep_forecast(shop: Shop, after: Shop, slots: [Slot], now: Minute) {
  spec (was, day) = (day_of(shop, now), day_of(after, now))

  require is_forecast(slots, was) and only_pencils_differ(shop, after)
  require every at, card in shop.cards {
    identical(after.cards[at], with_barber(card, shop.team, slots))
  }

  claim is_penciled_in(slots, was, day) and is_forecast(slots, day)

  needs_by_card(was, day)
  jobs_are_distinct(slots, was)
  prove every slot in slots {
    was.need(slot.job) is some(need)
      and day.need(slot.job)
        == if need.is_movable { Need { ..need, barber: slot.barber } } else { need }
  } by {
    if shop.cards.find_where(card => slot.job == :cut(card.id)) is some(place) {
      card = shop.cards[place]
      prove slots.first_where(it => it.job == :cut(card.id)) == slot
    }
  }

  prove is_penciled_in(slots, was, day)
}

spec fn time_to_follow(slot: Slot, gap: Slot, shop: Shop) -> Int? {
  if slot.barber != gap.barber or slot.start >= gap.start { return none }
  (try pending_rank(shop, slot.job)) + 1
}

// Whether the gap's customer is penciled in for it, with a rank that's just late enough.
spec fn is_behind(rank: Minute, gap: Slot, slots: [Slot], shop: Shop) -> Bool {
  pending_rank(shop, gap.job) is some(own)
    and rank >= own
    and (every slot in slots {
      if time_to_follow(slot, gap, shop) is some(at) { rank >= at }
    })
    and (rank == own or any slot in slots { time_to_follow(slot, gap, shop) == rank })
}

spec fn is_moved(shop: Shop, after: Shop, gap: Slot, rank: Minute) -> Bool {
  every at, card in shop.cards {
    identical(
      after.cards[at],
      if gap.job == :cut(card.id) and card.is_movable() {
        Card { ..card, penciled: gap.barber, penciled_rank: rank }
      } else {
        card
      },
    )
  }
}

proof fn pending_jobs_have_ranks(shop: Shop, now: Minute) {
  claim every job: Job {
    if day_of(shop, now).need(job) is some(need) {
      pending_rank(shop, job)
        == if need.rank.round == turns.diary { some(need.rank.at) } else { none }
    }
  }
}

proof fn started_jobs_keep_ranks(shop: Shop, now: Minute) {
  claim every job: Job {
    if day_of(shop, now).need(job) is some(need) {
      rank_even_if_started(shop, job) == lasting_rank(job, day_of(shop, now))
        and if need.work is :service(_, today) { today == now }
    }
  }
}

proof fn move_follows_rules(
  shop: Shop,
  after: Shop,
  gap: Slot,
  rank: Minute,
  slots: [Slot],
  now: Minute,
) {
  spec (was, day) = (day_of(shop, now), day_of(after, now))

  require is_forecast(slots, was) and is_opening(gap, diary_of(slots, was), was)
  require only_pencils_differ(shop, after) and is_moved(shop, after, gap, rank)
  require is_behind(rank, gap, slots, shop)

  claim has_moved_to(gap, diary_of(slots, was), was, day)

  needs_by_card(was, day)
  needs_by_place(shop, now)
  pending_jobs_have_ranks(shop, now)
  place = shop.cards.find_where(card => gap.job == :cut(card.id)) else return
  card = shop.cards[place]
  prove card.is_movable() and shop.team.can_do(gap.barber, card.order.service)
  prove was.need(gap.job) is some(need)
    and day.need(gap.job)
      == Need { ..need, barber: gap.barber, rank: Rank { ..need.rank, at: rank } }
  prove every slot in slots {
    time_to_follow(slot, gap, shop) == time_behind(slot, gap, was)
  }
}

// Whether the drafts so far have come to this day and these slots.
spec fn have_reached(drafts: Drafts, was: Day, day: Day, slots: [Slot]) -> Bool {
  opaque

  are_drafts(drafts.all, was)
    and drafts.all.last() is some(last)
    and identical(last.day, day)
    and last.slots == slots
}

proof fn one_more_draft(drafts: Drafts, was: Day, last: Day, slots: [Slot], draft: Draft) {
  require have_reached(drafts, was, last, slots) and is_forecast(draft.slots, draft.day)
  require draft.taken is some(gap)
    and is_first_opening(gap, diary_of(slots, last), last)
    and has_moved_to(gap, diary_of(slots, last), last, draft.day)
  claim have_reached(Drafts { all: drafts.all + [draft] }, was, draft.day, draft.slots)
}

// Whether the appointment with this id has at most a new name, or takes anyone and is penciled in
// with the barber that it had asked for.
pub spec fn keeps_barber(shop: Shop, after: Shop, id: Int) -> Bool {
  identical(after.team, shop.team)
    and identical(after.breaks, shop.breaks)
    and after.cards.size == shop.cards.size
    and every at, card in shop.cards {
      new = after.cards[at]
      named = Card {
        ..card,
        order: Order { ..card.order, name: new.order.name },
        quoted: new.quoted,
      }

      open = Card {
        ..named,
        order: Order { ..named.order, wanted: none },
        penciled: card.order.wanted,
        penciled_rank: none,
      }

      if card.id != id {
        identical(new, card)
      } else {
        card.is_pending()
          and card.order.appointment is not none
          and (identical(new, named) or (card.order.wanted is not none and identical(new, open)))
      }
    }
}

pub proof fn kept_barber_keeps_slots(shop: Shop, after: Shop, id: Int, slots: [Slot], now: Minute) {
  spec (was, day) = (day_of(shop, now), day_of(after, now))

  require keeps_barber(shop, after, id)
    and is_forecast(slots, was)
    and any slot in slots { slot.job == :cut(id) }

  claim is_forecast(slots, day)
  claim every job: Job {
    day.need(job) == was.need(job)
      or (job == :cut(id)
        and was.need(job) is some(need)
        and day.need(job) == Need { ..need, is_movable: true })
  }

  needs_by_card(was, day)
  place = shop.cards.find_where(card => card.id == id) else return
  own = slots.first_where(slot => slot.job == :cut(id)) else return
  prove shop.team.pace_of(own.barber, shop.cards[place].order.service) is not none
  prove was.need(own.job) is some(need)
    and (day.need(own.job) == need or day.need(own.job) == Need { ..need, is_movable: true })
  forecast_stays(slots, was, day)
}
