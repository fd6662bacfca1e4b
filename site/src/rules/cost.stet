// What a change to the shop would cost: whom it delays, and which barbers and breaks are later.
import ./card { Card }
import ./forecast { forecast, slot_of }
import ./overtime { are_kept_later, kept_later }
import ./planner { Minute, Slot }
import ./shop { Shop }

// Someone who would sit down later because of a change.
pub data Delay { key id: Int, minutes: Int }

// Whom a change would delay, and the last cut of each barber whom it would keep later.
pub data Cost { delayed: List<Delay>, kept: List<Slot> }

pub fn Cost.is_nothing(self) -> Bool { @delayed.is_empty() and @kept.is_empty() }

// Someone is delayed if they've yet to sit down in `after`, and would do so later than in `before`.
pub fn cost_of(before: Shop, after: Shop, now: Minute) -> Cost {
  claim are_delays(result.delayed, after.cards, forecast(before, now), forecast(after, now))
  claim are_kept_later(
    result.kept,
    before.team,
    forecast(before, now),
    after.team,
    forecast(after, now),
    now,
  )

  (old_slots, new_slots) = (forecast(before, now), forecast(after, now))
  delayed = after.cards.filter(card => card.is_pending()).filter_map(card => {
    minutes = (try slot_of(new_slots, card.id)).start - (try slot_of(old_slots, card.id)).start
    if minutes > 0 { Delay { id: card.id, minutes } } else { none }
  })

  Cost { delayed, kept: kept_later(before.team, old_slots, after.team, new_slots, now) }
}

pub spec fn are_delays(named: [Delay], cards: [Card], before: [Slot], after: [Slot]) -> Bool {
  (every delay in named {
    delay.minutes > 0 and any card in cards {
      card.id == delay.id and delay_of(card, before, after) == delay.minutes
    }
  })
    and every card in cards {
      if delay_of(card, before, after) > 0 {
        any delay in named { delay.id == card.id }
      }
    }
}

spec fn delay_of(card: Card, before: [Slot], after: [Slot]) -> Int {
  if card.is_pending()
      and slot_of(before, card.id) is some(was)
      and slot_of(after, card.id) is some(slot) {
    slot.start - was.start
  } else {
    0
  }
}

// A break that a change would put back, with its start before and after.
pub data LaterBreak { barber: Int, from: Minute, to: Minute }

pub fn later_breaks(before: [Slot], after: [Slot]) -> List<LaterBreak> {
  // Each break that starts later is named, and nothing else is.
  claim every named: LaterBreak {
    result.has(named) == any was in before {
      was.job is :rest(_)
        and (named.barber, named.from) == (was.barber, was.start)
        and after.first_where(slot => slot.job == was.job)?.start == named.to
        and named.to > named.from
    }
  }

  before.filter(was => was.job is :rest(_)).filter_map(was => {
    to = (try after.first_where(slot => slot.job == was.job)).start
    if to > was.start { LaterBreak { barber: was.barber, from: was.start, to } } else { none }
  })
}
