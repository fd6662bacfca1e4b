fn request(id: Int, ready: Minute, choices: [(Int, Int)]) -> Request {
  Request {
    job: :cut(id),
    ready,
    choices: choices.map(((barber, minutes)) => Choice { barber, minutes }),
  }
}

fn summary(slots: [Slot]) -> List<(Int, Minute, Minute)> {
  slots.map(slot => (slot.barber, slot.start, slot.end))
}

test "each request takes whichever of its barbers is free first" {
  slots = plan([
    request(1, 0, [(1, 30), (2, 20)]),
    request(2, 0, [(1, 30), (2, 20)]),
    request(3, 0, [(1, 30), (2, 20)]),
    request(4, 0, [(1, 30)]),
  ])
  expect summary(slots) == [(1, 0, 30), (2, 0, 20), (2, 20, 40), (1, 30, 60)]
}

test "a later request fills a gap only if all of it fits" {
  slots = plan([request(1, 20, [(1, 30)]), request(2, 0, [(1, 21)]), request(3, 0, [(1, 20)])])
  expect summary(slots) == [(1, 20, 50), (1, 50, 71), (1, 0, 20)]
}

test "a request that nobody can take is left out, and holds nobody up" {
  expect summary(plan([request(1, 0, []), request(2, 0, [(1, 10)])])) == [(1, 0, 10)]
}

type Small = Int where 1 <= it <= 12
type Chair = Int where 1 <= it <= 3

// The model ticks through the minutes, and keeps a set of those in which each barber is busy.
fn plan_by_ticking(requests: [Request]) -> List<(Int, Minute, Minute)> {
  var busy = Set<(Int, Minute)>(), slots = List<(Int, Minute, Minute)>()
  for wanted in requests {
    if wanted.choices.is_empty() { continue }
    var start = wanted.ready
    loop {
      free = wanted.choices.first_where(choice => {
        List.filled_by(choice.minutes, i => start + i).all(at => not busy.has((choice.barber, at)))
      })

      if free is some(choice) {
        for at in start..start + choice.minutes { busy.add((choice.barber, at)) }
        slots.push((choice.barber, start, start + choice.minutes))
        break
      }

      start += 1
    }
  }

  slots
}

test "the plan matches one that's made a minute at a time" (
  wishes: [(Small, List<(Chair, Small)>)],
) {
  var requests = List<Request>()
  for id, (ready, choices) in wishes {
    requests.push(request(id, ready, choices.map(((chair, minutes)) => (Int(chair), Int(minutes)))))
  }

  expect summary(plan(requests)) == plan_by_ticking(requests)
}
