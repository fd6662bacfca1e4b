part of late

// The proof that the code moves those whom openings.stet says to.
import ../openings { is_firm, time_behind }
import ../turns { Need, Rank, is_free, is_turn, need_of_card, takes }
import ./changes { forecast_stays, jobs_are_distinct, keeps_need, needs_by_card, needs_by_place }

// Whether these are slots for the diary, each for its own job, in order of priority.
spec fn is_diary(diary: [Slot], day: Day) -> Bool {
  (every slot in diary { is_firm(slot.job, day) }) and every i, a in diary {
    every j, b in diary {
      day.goes_before(a.job, b.job) == (i < j) and (i == j or a.job != b.job)
    }
  }
}

pub proof fn forecast_has_diary(slots: [Slot], day: Day) {
  require is_forecast(slots, day)
  claim is_diary(diary_of(slots, day), day)

  diary = diary_of(slots, day)
  prove every later in 0..diary.size {
    every earlier in 0..later { day.goes_before(diary[earlier].job, diary[later].job) }
  }
}

proof fn diary_comes_first(slots: [Slot], count: Size, shop: Shop, now: Minute) {
  spec day = day_of(shop, now)

  require count <= slots.size and every slot in slots[..count] { not is_for_walk_in(slot, shop) }
  require count == slots.size or is_for_walk_in(slots[count], shop)

  claim if is_forecast(slots, day) { slots[..count] == diary_of(slots, day) }

  if not is_forecast(slots, day) { return }
  needs_by_place(shop, now)
  prove every slot in slots { is_for_walk_in(slot, shop) != is_firm(slot.job, day) }
  prove every slot in slots[count..] { not is_firm(slot.job, day) }
  filter_all(slots[..count], slot => is_firm(slot.job, day))
  prove diary_of(slots[count..], day).is_empty()
  prove diary_of(slots[..count] + slots[count..], day) == slots[..count]
}

// Whether `found` is the first of the gaps that this job could leave for, or there are none.
pub spec fn is_first_gap(found: Slot?, job: Job, diary: [Slot], day: Day) -> Bool {
  (if found is some(gap) { gap.job == job and is_sooner_gap(gap, diary, day) })
    and every other: Slot {
      if other.job == job and is_sooner_gap(other, diary, day) {
        found is some(gap) and is_taken_before(gap, other, day)
      }
    }
}

proof fn turn_is_first_gap(gap: Slot, own: Slot, need: Need, diary: [Slot], day: Day) {
  require is_diary(diary, day) and diary.has(own) and gap.job == own.job
  require day.need(own.job) == need and need.work is :service(_)
  require is_turn(gap, Need { ..need, barber: none }, day.team, diary)
  claim is_first_gap(
    if gap.start < own.start and not guards_a_gap(own, diary, day) { some(gap) } else { none },
    own.job,
    diary,
    day,
  )

  prove every other: Slot {
    if other.job == own.job and is_sooner_gap(other, diary, day) {
      other.start < own.start
        and not guards_a_gap(own, diary, day)
        and is_taken_before(gap, other, day)
    }
  } by {
    prove takes(day.team, Need { ..need, barber: none }, other.barber) == other.end - other.start
    prove is_free(diary, other.barber, other.start, other.start + (other.end - other.start))
  }
}

// Whether `found` is the first opening of the customers who have these slots, or they have none.
spec fn is_first_among(found: Slot?, owners: [Slot], diary: [Slot], day: Day) -> Bool {
  (if found is some(gap) {
    is_opening(gap, diary, day) and any own in owners { own.job == gap.job }
  })
    and every other: Slot {
      if is_opening(other, diary, day) and any own in owners { own.job == other.job } {
        found is some(gap) and is_taken_before(gap, other, day)
      }
    }
}

proof fn first_of_more(best: Slot?, found: Slot?, at: Size, diary: [Slot], day: Day) {
  require is_diary(diary, day) and at < diary.size and is_first_among(best, diary[..at], diary, day)
  require if day.need(diary[at].job) is some(need) and need.is_movable {
    is_first_gap(found, diary[at].job, diary, day)
  } else {
    found is none
  }

  claim is_first_among(
    if found is some(gap) and (if best is some(first) { gap.start < first.start }) {
      found
    } else {
      best
    },
    diary[..at + 1],
    diary,
    day,
  )

  prove if best is some(first) {
    first.job != diary[at].job and day.goes_before(first.job, diary[at].job)
  }
}

spec fn with_barber(card: Card, team: Team, slots: [Slot]) -> Card {
  if not card.is_movable() or card.penciled_with(team) is not none { return card }
  slot = slots.first_where(it => it.job == :cut(card.id)) else return card
  Card { ..card, penciled: slot.barber, turn: none }
}

proof fn strays_keep_forecast(shop: Shop, after: Shop, slots: [Slot], now: Minute) {
  spec (was, day) = (day_of(shop, now), day_of(after, now))

  require is_forecast(slots, was) and only_pencils_differ(shop, after)
  require every at, card in shop.cards {
    identical(after.cards[at], with_barber(card, shop.team, slots))
  }

  claim is_penciled_in(slots, was, day) and is_forecast(slots, day)

  needs_by_card(was, day)
  jobs_are_distinct(slots, was)
  prove every slot in slots {
    was.need(slot.job) is some(need)
      and day.need(slot.job)
        == if need.is_movable { Need { ..need, barber: slot.barber } } else { need }
  } by {
    if shop.cards.find_where(card => slot.job == :cut(card.id)) is some(place) {
      card = shop.cards[place]
      prove slots.first_where(it => it.job == :cut(card.id)) == slot
      prove if card.is_pending() {
        shop.team.pace_of(slot.barber, card.order.service) is not none
      }

      prove if card.is_pending() { shop.team.can_do(slot.barber, card.order.service) }
    }
  }

  prove is_penciled_in(slots, was, day)
  prove every slot in slots { keeps_need(slot, was, day) }
  forecast_stays(slots, was, day)
}

spec fn time_to_follow(slot: Slot, gap: Slot, shop: Shop) -> Int? {
  if slot.barber != gap.barber or slot.start >= gap.start { return none }
  (try diary_time(shop, slot.job)) + 1
}

// Whether the gap's customer is penciled in for it, with a turn that's just late enough.
spec fn is_behind(turn: Minute, gap: Slot, slots: [Slot], shop: Shop) -> Bool {
  diary_time(shop, gap.job) is some(own)
    and turn >= own
    and (every slot in slots {
      if time_to_follow(slot, gap, shop) is some(at) { turn >= at }
    })
    and (turn == own or any slot in slots { time_to_follow(slot, gap, shop) == turn })
}

spec fn is_moved(shop: Shop, after: Shop, gap: Slot, turn: Minute) -> Bool {
  every at, card in shop.cards {
    identical(
      after.cards[at],
      if gap.job == :cut(card.id) and card.is_movable() {
        Card { ..card, penciled: gap.barber, turn }
      } else {
        card
      },
    )
  }
}

proof fn times_are_ranks(shop: Shop, now: Minute) {
  claim every job: Job {
    if day_of(shop, now).need(job) is some(need) {
      diary_time(shop, job)
        == if need.rank.round == turns.diary { some(need.rank.at) } else { none }
    }
  }

  needs_by_place(shop, now)
}

proof fn move_follows_rules(
  shop: Shop,
  after: Shop,
  gap: Slot,
  turn: Minute,
  slots: [Slot],
  now: Minute,
) {
  spec (was, day) = (day_of(shop, now), day_of(after, now))

  require is_forecast(slots, was) and is_opening(gap, diary_of(slots, was), was)
  require only_pencils_differ(shop, after) and is_moved(shop, after, gap, turn)
  require is_behind(turn, gap, slots, shop)

  claim has_moved_to(gap, diary_of(slots, was), was, day)

  needs_by_card(was, day)
  needs_by_place(shop, now)
  times_are_ranks(shop, now)
  place = shop.cards.find_where(card => gap.job == :cut(card.id)) else return
  card = shop.cards[place]
  prove card.is_movable() and shop.team.can_do(gap.barber, card.order.service)
  prove was.need(gap.job) is some(need)
    and day.need(gap.job)
      == Need { ..need, barber: gap.barber, rank: Rank { ..need.rank, at: turn } }
  prove every slot in slots {
    time_to_follow(slot, gap, shop) == time_behind(slot, gap, was)
  }

  prove every slot in slots {
    time_behind(slot, gap, was) is none or diary_of(slots, was).has(slot)
  }
}

// Whether the drafts so far have come to this day and these slots.
spec fn have_reached(drafts: Drafts, was: Day, day: Day, slots: [Slot]) -> Bool {
  opaque

  are_drafts(drafts.all, was)
    and drafts.all.last() is some(last)
    and identical(last.day, day)
    and last.slots == slots
}

proof fn one_more_draft(drafts: Drafts, was: Day, last: Day, slots: [Slot], draft: Draft) {
  require have_reached(drafts, was, last, slots) and is_forecast(draft.slots, draft.day)
  require draft.taken is some(gap)
    and is_first_opening(gap, diary_of(slots, last), last)
    and has_moved_to(gap, diary_of(slots, last), last, draft.day)
  claim have_reached(Drafts { all: drafts.all + [draft] }, was, draft.day, draft.slots)

  prove follows(draft, drafts.all[drafts.all.size - 1])
}
