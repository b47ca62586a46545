import ./samples { held }

fn hints_for(amber: Int, blue: Int) -> List<Int> {
  var trials = List<Trial>()
  for _ in 0..6 {
    trials.push(held(next_hint(trials), amber: amber, blue: blue))
  }

  trials.map(trial => Int(trial.hint))
}

test "hints grow against a favorite that won't give way" {
  expect hints_for(8000, 0) == [0, 25, 50, 75, 100, 100]
  expect hints_for(0, 8000) == [0, -25, -50, -75, -100, -100]
}

test "hints swing wider and wider for a viewer who can't decide" {
  expect hints_for(0, 0) == [0, 25, -25, 50, -50, 75]
}

test "once there's a balance, the next hint is past it, away from the last favorite" {
  (amber, blue) = (held(0, amber: 8000), held(30, blue: 8000))
  expect next_hint([amber, blue]) == -5
  expect next_hint([blue, amber]) == 35
}

test "when a reading's win is undone, the hints go further toward it" {
  expect next_hint([held(0, amber: 8000), held(25, blue: 8000), held(-8, blue: 8000)]) == -33
  expect next_hint([held(0, blue: 8000), held(-25, amber: 8000), held(8, amber: 8000)]) == 33
}

test "hints close in on a curve's center even while it's too flat to give a balance" {
  var trials = List<Trial>()
  for _ in 0..5 {
    trials.push(held(next_hint(trials), amber: 4100, blue: 3900))
    trials.push(held(next_hint(trials), amber: 3900, blue: 4100))
  }

  expect trials.map(trial => Int(trial.hint)) == [0, 25, -8, 27, -5, 24, -1, 20, 2, 18]
}
