import ./samples { held }

test "a tally adds up each answer over all the trials" {
  trials = [held(0, amber: 5000, blue: 2999), held(20, blue: 700), held(-20)]
  expect tally(trials) == Tally { amber: 5000, blue: 3699, undecided: 15_301 }
  expect tally([]) == Tally { amber: 0, blue: 0, undecided: 0 }
}

fn flips_in(answers: [Reading?]) -> List<Int> {
  flip_times(answers.map(seen => Span { seen, ms: 100 }))
}

test "a flip is a change of reading, with or without a gap" {
  expect flips_in([:amber, :blue, none, :amber]) == [100, 300]
}

test "the first answer isn't a flip, and nor is a return to the same one" {
  expect flips_in([none, :blue, none, :blue, :blue]) == []
}

test "a saved trial that has lost a millisecond isn't read" {
  expect json.try_decode<Trial>(`{"hint":0,"spans":[{"seen":"blue","ms":8000}]}`) is not none
  expect json.try_decode<Trial>(`{"hint":0,"spans":[{"seen":"blue","ms":7999}]}`) is none
}
