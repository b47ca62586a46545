import ./samples { held, twice }

fn balance(trials: [Trial]) -> Hint? { judge(twice(trials)).balance() }

test "with no answers, or only ties, neither reading is favored" {
  expect judge([]) is :undecided
  expect judge([held(0), held(30, amber: 4000, blue: 4000)]) is :undecided
}

test "seeing a reading often isn't the same as favoring it" {
  expect judge([held(0, amber: 8000), held(100, amber: 4001, blue: 3999)]) is :one_sided(:amber)
  expect judge([held(0, blue: 8000), held(-100, amber: 4000, blue: 4000)]) is :one_sided(:blue)
}

test "a favorite has to be held for a second" {
  amber = List.filled(4, held(0, amber: 8000))
  expect judge(amber + [held(50, blue: 999)]) is :one_sided(:amber)
  expect judge(amber + [held(50, blue: 1000)]) is :balanced(_)
}

test "winning one trial isn't enough if the setting's other trials outweigh it" {
  trials = [held(0, amber: 8000), held(100, amber: 3000, blue: 5000), held(100, amber: 8000)]
  expect judge(trials) is :one_sided(:amber)
}

test "answers that go against the hints have no balance point" {
  expect judge([held(-40, blue: 8000), held(40, amber: 8000)]) is :backward
}

test "a win counts toward a balance only while it outweighs the stronger hints that it lost" {
  ties = List.filled(2, held(10, amber: 4000, blue: 4000))
  trials = ties + [held(0, amber: 5000), held(25, blue: 5000)]
  expect judge(trials + [held(-10, blue: 4999)]) is :balanced(_)
  expect judge(trials + [held(-10, blue: 5000)]) is :backward
  expect judge(trials + [held(30, amber: 4999)]) is :balanced(_)
  expect judge(trials + [held(30, amber: 5000)]) is :backward
}

test "a clean switch is balanced halfway, whatever order the trials came in" {
  expect balance([held(60, blue: 8000), held(-20, amber: 8000), held(20, amber: 8000)]) == 40
}

test "the balance is nearer the setting that was nearer to even" {
  // The odds on blue are 1 to 9 and then 3 to 1, so they're even two thirds of the way along.
  expect balance([held(-60, amber: 7200, blue: 800), held(9, amber: 2000, blue: 6000)]) == -14
}

test "a curve that's 70 points wide is too flat for a balance point, and one of 50 isn't" {
  flat = judge(twice([held(-70, amber: 5848, blue: 2152), held(70, amber: 2152, blue: 5848)]))
  expect flat == :flat(Curve { center: 0, width: 70.0 }) and flat.balance() is none
  expect judge(twice([held(-50, amber: 5848, blue: 2152), held(50, amber: 2152, blue: 5848)]))
    == :balanced(Curve { center: 0, width: 50.0 })
}

test "too few answers are blamed only where more of the same would give a balance" {
  expect judge([held(0, amber: 1100), held(25, blue: 1100)]) is :too_few(_)
  expect judge([held(0, amber: 5000)]) is :one_sided(:amber)
  expect judge([held(0, blue: 1100), held(25, amber: 1100)]) is :backward
  expect judge([held(-70, amber: 5848, blue: 2152), held(70, amber: 2152, blue: 5848)]) is :flat(_)
}
