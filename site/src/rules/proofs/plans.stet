// The proof that a walk-in can take the gap that was planned for them, ahead of their turn, without
// changing the slot of anyone ahead. None of this file runs.
import ../planner { Request, Slot, is_best, is_clear_of, is_plan }

// Whether `more` has just the slots of `slots`, and `extra`.
spec fn adds(more: [Slot], slots: [Slot], extra: Slot) -> Bool {
  more.has(extra)
    and (every slot in slots { more.has(slot) })
    and every slot in more { slot == extra or slots.has(slot) }
}

spec fn all_but_last<T>(items: [T]) -> [T] { items[..max(0, items.size - 1)] }

// A request has only one best slot, and keeps it when times that it wasn't using are taken.
proof fn keeps_best_slot(request: Request, slot: Slot, taken: [Slot], again: Slot, more: [Slot]) {
  require is_best(slot, request, taken) and is_best(again, request, more)
  require every other in taken { more.has(other) }
  require every other in more {
    taken.has(other) or is_clear_of(other, slot.barber, slot.start, slot.end)
  }

  claim again == slot
}

// There's only one plan for a list of requests.
proof fn plans_agree(a: [Slot], b: [Slot], requests: [Request]) {
  require is_plan(a, requests) and is_plan(b, requests)
  decreases requests.size
  claim a == b

  if requests.last() is some(request) {
    if request.choices.is_empty() {
      plans_agree(a, b, all_but_last(requests))
    } else {
      plans_agree(all_but_last(a), all_but_last(b), all_but_last(requests))
    }
  }
}

// How many slots a plan has for these requests.
pub spec fn slot_count(requests: [Request]) -> Int {
  requests.count(request => not request.choices.is_empty())
}

// A plan begins with the plan for its first requests, whatever comes after them.
pub proof fn plan_begins(slots: [Slot], first: [Request], later: [Request]) {
  require is_plan(slots, first + later)
  decreases later.size
  claim slot_count(first) <= slots.size and is_plan(slots[..slot_count(first)], first)

  if later.last() is some(request) {
    plan_begins(
      if request.choices.is_empty() { slots } else { all_but_last(slots) },
      first,
      all_but_last(later),
    )
  } else {
    plan_size(slots, first)
  }
}

proof fn plan_size(slots: [Slot], requests: [Request]) {
  require is_plan(slots, requests)
  decreases requests.size
  claim slots.size == slot_count(requests)

  if requests.last() is some(request) {
    plan_size(
      if request.choices.is_empty() { slots } else { all_but_last(slots) },
      all_but_last(requests),
    )
  }
}

// Whether a request asks for exactly this slot.
pub spec fn pins(request: Request, slot: Slot) -> Bool {
  request.job == slot.job
    and request.ready == slot.start
    and not request.choices.is_empty()
    and every choice in request.choices {
      choice.barber == slot.barber and choice.minutes == slot.end - slot.start
    }
}

// If `gap` is free in a plan, a request for it can jump ahead of `passed`, which keep their slots.
pub proof fn gap_can_go_first(
  first: [Request],
  passed: [Request],
  pinned: Request,
  gap: Slot,
  slots: [Slot],
  more: [Slot],
) {
  require is_plan(slots, first + passed) and is_plan(more, first + [pinned] + passed)
  require pins(pinned, gap)
  require every slot in slots { is_clear_of(slot, gap.barber, gap.start, gap.end) }
  decreases passed.size
  claim adds(more, slots, gap)

  if passed.last() is some(request) {
    earlier = all_but_last(passed)
    if request.choices.is_empty() {
      gap_can_go_first(first, earlier, pinned, gap, slots, more)
    } else {
      (taken, now_taken) = (all_but_last(slots), all_but_last(more))
      gap_can_go_first(first, earlier, pinned, gap, taken, now_taken)
      keeps_best_slot(request, slots[taken.size], taken, more[now_taken.size], now_taken)
    }
  } else {
    plans_agree(slots, all_but_last(more), first)
  }
}

// The request after `first` has the slot that follows theirs, which is the best that they've left.
pub proof fn slot_after(slots: [Slot], first: [Request], request: Request, later: [Request]) {
  require is_plan(slots, first + [request] + later) and not request.choices.is_empty()
  claim slot_count(first) < slots.size and is_plan(slots[..slot_count(first)], first)
  claim is_best(slots[slot_count(first)], request, slots[..slot_count(first)])

  plan_begins(slots, first + [request], later)
}

// The slots that follow those of `first` are for the jobs of `later`.
pub proof fn later_jobs(slots: [Slot], first: [Request], later: [Request]) {
  require is_plan(slots, first + later)
  decreases later.size
  claim every at in slot_count(first)..slots.size {
    any request in later { request.job == slots[at].job }
  }

  if later.last() is some(request) {
    rest = if request.choices.is_empty() { slots } else { all_but_last(slots) }
    later_jobs(rest, first, all_but_last(later))
  } else {
    plan_size(slots, first)
  }
}
