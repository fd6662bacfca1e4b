// The planner gives out chairs. It takes requests in order of priority, and gives each the best gap
// that the ones before it have left. It never moves a slot that it has given, which is why a later
// customer can fill a gap and can't delay anyone.
import ./hours { Workday }

// Minutes on the shop's wall clock, counted from a midnight.
pub type Minute = Int

// Something that takes up a barber's time, with the id of its card or its break.
pub type Job = cut(id: Int) | rest(id: Int)

// A barber who could do a job, how long they'd take, and the hours that it has to mind.
pub data Choice { barber: Int, minutes: Int, workday: Workday = Workday {} } where minutes > 0

// A job that can't start before `ready`. It gets the choice that runs least past its finish, then
// the soonest, and then the first.
pub data Request { job: Job, ready: Minute, choices: List<Choice> }

// The barber is busy from `start`, and free again at `end`.
pub data Slot { job: Job, barber: Int, start: Minute, end: Minute }

pub spec fn is_clear_of(slot: Slot, barber: Int, start: Int, end: Int) -> Bool {
  slot.barber != barber or slot.end <= start or end <= slot.start
}

pub spec fn fits(choice: Choice, start: Int, taken: [Slot]) -> Bool {
  start >= (choice.workday.start else start) and every slot in taken {
    is_clear_of(slot, choice.barber, start, start + choice.minutes)
  }
}

pub spec fn overtime_from(start: Int, choice: Choice) -> Int {
  if choice.workday.finish is some(finish) { max(0, start + choice.minutes - finish) } else { 0 }
}

// Whether the slot gives the request one of its own choices, once it's ready.
pub spec fn answers(slot: Slot, request: Request) -> Bool {
  slot.job == request.job and slot.start >= request.ready and any choice in request.choices {
    slot.barber == choice.barber and slot.end == slot.start + choice.minutes
  }
}

pub spec fn has_no_clash(slots: [Slot]) -> Bool {
  every later in 0..slots.size {
    every earlier in slots[..later] {
      is_clear_of(earlier, slots[later].barber, slots[later].start, slots[later].end)
    }
  }
}

fn earliest_start(choice: Choice, ready: Minute, taken: [Slot]) -> Minute {
  claim result >= ready and fits(choice, result, taken)
  claim every start in ready..result { not fits(choice, start, taken) }

  var start = max(ready, choice.workday.start else ready)
  loop {
    decreases taken.count(slot => slot.end > start)

    clash = taken.first_where(slot => {
      slot.barber == choice.barber and slot.start < start + choice.minutes and start < slot.end
    }) else return start

    start = clash.end
  }
}

// Whether this is the slot of the choice at `index`, and the best that the first `count` choices
// allow. None of them runs less far past its finish. Of those that run as far, none fits any
// sooner, and none that's listed earlier fits at the same time.
pub spec fn is_best_of(
  slot: Slot,
  index: Int,
  count: Int,
  request: Request,
  taken: [Slot],
) -> Bool {
  0 <= index < count <= request.choices.size
    and slot.job == request.job
    and slot.barber == request.choices[index].barber
    and slot.end == slot.start + request.choices[index].minutes
    and slot.start >= request.ready
    and fits(request.choices[index], slot.start, taken)
    and every at in 0..count {
      (choice, least) = (request.choices[at], overtime_from(slot.start, request.choices[index]))
      every start: Int {
        if start >= request.ready and fits(choice, start, taken) {
          overtime_from(start, choice) > least
            or (overtime_from(start, choice) == least
              and (start > slot.start or (start == slot.start and at >= index)))
        }
      }
    }
}

pub spec fn is_best(slot: Slot, request: Request, taken: [Slot]) -> Bool {
  count = request.choices.size
  any index in 0..count { is_best_of(slot, index, count, request, taken) }
}

// Returns none if the request has no choices.
pub fn best_slot(request: Request, taken: [Slot]) -> Slot? {
  claim (result is none) == request.choices.is_empty()
  claim if result is some(slot) { is_best(slot, request, taken) }
  claim if result is some(slot)
      and any choice in request.choices { choice.workday.finish is none } {
    any choice in request.choices {
      slot.barber == choice.barber and slot.end <= (choice.workday.finish else slot.end)
    }
  }

  var best: Slot? = none, least = 0
  spec var chosen = 0
  for at, choice in request.choices {
    // `best` is the best of the choices so far.
    invariant if best is some(slot) {
      is_best_of(slot, chosen, at, request, taken)
        and least == overtime_from(slot.start, request.choices[chosen])
    }

    invariant every earlier in request.choices[..at] {
      earlier.workday.finish is not none or least == 0
    }

    start = earliest_start(choice, request.ready, taken)
    overtime = choice.workday.overtime(start + choice.minutes)
    if best is some(slot) and (least, slot.start) <= (overtime, start) { continue }
    best = Slot { job: request.job, barber: choice.barber, start, end: start + choice.minutes }
    least = overtime
    spec chosen = at
  }

  best
}

// Whether each request that has a choice has the best slot that the ones before it have left.
pub spec fn is_plan(slots: [Slot], requests: [Request]) -> Bool {
  decreases requests.size

  request = requests.last() else return slots.is_empty()
  earlier = requests[..requests.size - 1]
  if request.choices.is_empty() { return is_plan(slots, earlier) }
  slot = slots.last() else return false
  taken = slots[..slots.size - 1]
  is_best(slot, request, taken) and is_plan(taken, earlier)
}

// How many requests there are for the card with this id, and how many slots.
pub spec fn asked(requests: [Request], id: Int) -> Int { requests.count(it => it.job == :cut(id)) }
pub spec fn planned(slots: [Slot], id: Int) -> Int { slots.count(it => it.job == :cut(id)) }

// Returns a slot for each request that has a choice, in the order of the requests.
pub fn plan(requests: [Request]) -> List<Slot> {
  claim terminates
  claim is_plan(result, requests)
  claim has_no_clash(result)
  claim every id: Int { planned(result, id) <= asked(requests, id) }
  claim every slot in result {
    any request in requests { answers(slot, request) }
  }

  claim every request in requests {
    request.choices.is_empty() or any slot in result { answers(slot, request) }
  }

  var slots = List<Slot>()
  for request in requests {
    if best_slot(request, slots) is some(slot) { slots.push(slot) }
  }

  slots
}
