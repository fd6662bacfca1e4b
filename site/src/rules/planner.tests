import ./hours { Workday }

fn request(id: Int, ready: Minute, choices: [(Int, Int)]) -> Request {
  Request {
    job: :cut(id),
    ready,
    choices: choices.map(((barber, minutes)) => Choice { barber, minutes }),
  }
}

fn summary(slots: [Slot]) -> List<(Int, Minute, Minute)> {
  slots.map(slot => (slot.barber, slot.start, slot.end))
}

test "each request takes whichever of its barbers is free first" {
  slots = plan([
    request(1, 0, [(1, 30), (2, 20)]),
    request(2, 0, [(1, 30), (2, 20)]),
    request(3, 0, [(1, 30), (2, 20)]),
    request(4, 0, [(1, 30)]),
  ])
  expect summary(slots) == [(1, 0, 30), (2, 0, 20), (2, 20, 40), (1, 30, 60)]
}

test "a later request fills a gap only if all of it fits" {
  slots = plan([request(1, 20, [(1, 30)]), request(2, 0, [(1, 21)]), request(3, 0, [(1, 20)])])
  expect summary(slots) == [(1, 20, 50), (1, 50, 71), (1, 0, 20)]
}

test "a request that nobody can take is left out, and holds nobody up" {
  expect summary(plan([request(1, 0, []), request(2, 0, [(1, 10)])])) == [(1, 0, 10)]
}

type Small = Int where 1 <= it <= 12
type Chair = Int where 1 <= it <= 3

fn first_free_minute(choice: Choice, ready: Minute, busy: Set<(Int, Minute)>) -> Minute {
  var start = ready
  while start < (choice.workday.start else start)
      or List.filled_by(choice.minutes, i => start + i).any(at => busy.has((choice.barber, at))) {
    start += 1
  }

  start
}

// The model ticks through the minutes, and keeps a set of those in which each barber is busy.
fn plan_by_ticking(requests: [Request]) -> List<(Int, Minute, Minute)> {
  var busy = Set<(Int, Minute)>(), slots = List<(Int, Minute, Minute)>()
  for wanted in requests {
    gaps = wanted.choices.map(choice => {
      start = first_free_minute(choice, wanted.ready, busy)
      end = start + choice.minutes
      (end - min(end, choice.workday.finish else end), (choice.barber, start, end))
    })

    (_, (barber, from, until)) = gaps.min_by(((past, gap)) => (past, gap.1)) else continue
    for at in from..until { busy.add((barber, at)) }
    slots.push((barber, from, until))
  }

  slots
}

test "the plan matches one that's made a minute at a time" (
  wishes: [(Small, List<(Chair, Small)>)],
) {
  var requests = List<Request>()
  for id, (ready, choices) in wishes {
    requests.push(request(id, ready, choices.map(((chair, minutes)) => (Int(chair), Int(minutes)))))
  }

  expect summary(plan(requests)) == plan_by_ticking(requests)
}

test "and so it does when the barbers have hours" (
  wishes: [(Small, List<(Chair, Small)>)],
  hours: [(Small?, Small?); 3],
) {
  workdays = hours.map(((start, finish)) => {
    Workday { start: start.map(it => Int(it)), finish: finish.map(it => 12 + 3 * it) }
  })

  var requests = List<Request>()
  for id, (ready, chairs) in wishes {
    choices =
      chairs.map(((barber, minutes)) => Choice { barber, minutes, workday: workdays[barber - 1] })
    requests.push(Request { job: :cut(id), ready, choices })
  }

  expect summary(plan(requests)) == plan_by_ticking(requests)
}
