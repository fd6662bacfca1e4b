const haircut = Service { id: 1, name: "Haircut", minutes: 30 }
const shave = Service { id: 2, name: "Shave", minutes: 20 }

fn pace_after(times: [Int]) -> Int {
  var barber = Barber { id: 1, name: "Al", offers: [1, 2] }
  for took in times { barber.learn(haircut, took) }
  barber.pace(haircut)
}

test "a pace starts at the menu's time, and moves to the barber's own" {
  expect pace_after([]) == 30
  expect pace_after([21]) == 26
  expect pace_after([20, 22]) == 22
}

test "one slow cut doesn't skew the pace" { expect pace_after([20, 20, 20, 55]) == 20 }

test "old cuts are forgotten" {
  expect pace_after([40, 40, 40, 40, 40, 40, 20, 20, 20]) == 30
  expect pace_after([40, 40, 40, 40, 40, 40, 20, 20, 20, 20]) == 20
}

test "a card that's moved at once, or forgotten in the chair, teaches nothing" {
  expect pace_after([0, -5, 9, 91, 900]) == 30
  expect pace_after([10]) == 20
  expect pace_after([90]) == 60
}

test "two cuts that were timed wrongly don't stop the barber's real pace from being learned" {
  expect pace_after([10, 8]) == 10 and pace_after([10, 8, 35, 35, 35]) == 33
  expect pace_after([90, 150]) == 90 and pace_after([90, 150, 25, 25, 25]) == 28
}

test "a service that's made much longer on the menu is learned again" {
  var barber = Barber { id: 1, name: "Al", offers: [1, 2] }
  for _ in 0..6 { barber.learn(shave, 15) }
  longer = Service { ..shave, minutes: 50 }
  for _ in 0..3 { barber.learn(longer, 50) }
  expect barber.pace(longer) == 50
}

type Usual = Int where 15 <= it <= 60

test "whatever was timed before, four steady cuts set the pace" (
  earlier: List<Length>,
  took: Usual,
) {
  var barber = Barber { id: 1, name: "Al", offers: [1, 2] }
  for minutes in earlier { barber.learn(haircut, minutes) }
  for _ in 0..4 { barber.learn(haircut, took) }
  expect barber.pace(haircut) == took
}

test "each service has its own pace" {
  var barber = Barber { id: 1, name: "Al", offers: [1, 2] }
  barber.learn(haircut, 40)
  expect barber.pace(shave) == 20
}

test "the choices are the barbers who are in, offer the service and are wanted" {
  team = Team {
    services: [haircut, shave],
    barbers: [
      Barber { id: 1, name: "Al", offers: [1, 2] },
      Barber { id: 2, name: "Bo", offers: [1] },
      Barber { id: 3, name: "Cy", offers: [1, 2], is_in: false },
    ],
  }

  expect team.choices(1, none).map(it => it.barber) == [1, 2]
  expect team.choices(2, none) == [Choice { barber: 1, minutes: 20 }]
  expect team.choices(1, 2).map(it => it.barber) == [2]
  expect team.choices(2, 2).is_empty() and team.choices(1, 3).is_empty()
}
