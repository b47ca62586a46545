import ./verdict { judge }

test "an answer that's held across the end of a trial is split between the two" {
  var run = RunUnderWay()
  run.record(:amber, 7990)
  run.record(:blue, 4)
  run.record(:blue, 12)
  expect run.finished
    == [Trial { hint: 0, spans: [Span { seen: :amber, ms: 7990 }, Span { seen: :blue, ms: 10 }] }]
  expect run.spans == [Span { seen: :blue, ms: 6 }] and run.hint == 25
}

test "the hint glides to each trial's setting in half a second" {
  var run = RunUnderWay()
  run.record(:blue, 16_000)
  expect run.shown_hint() == -25
  run.record(:blue, 200)
  expect run.shown_hint() == -35
  run.record(:blue, 300)
  expect run.shown_hint() == -50
}

test "a run ends on its last millisecond, and takes no more" {
  var run = RunUnderWay()
  run.record(none, 79_999)
  expect not run.is_over()
  run.record(:amber, 500)
  run.record(:blue, 500)
  expect run.is_over() and run.spans.is_empty()
  expect trial.tally(run.finished) == trial.Tally { amber: 1, blue: 0, undecided: 79_999 }
}

test "a run matches a list with an entry for each millisecond" (answers: [(Reading?, u16)]) {
  var run = RunUnderWay(), expected = List<Reading?>()
  for (seen, ms) in answers {
    run.record(seen, ms)
    expected.grow_by(min(Int(ms), 80_000 - expected.size), seen)
  }

  var found = List<Reading?>()
  for span in run.all_spans() { found.grow_by(span.ms, span.seen) }

  expect found == expected
}

test "a first impression that never returns isn't a balance point, and the hints keep growing" {
  var run = RunUnderWay()
  run.record(:amber, 8000)
  run.record(:blue, 72_000)
  expect judge(run.finished).balance() is none
  expect run.finished.last()?.hint == -100
}

// The claims take the curve's fit on trust, so this goes by the answers alone.
test "answers that stay near even in every trial never give a balance point" (leads: [i8; 10]) {
  var run = RunUnderWay()
  for lead in leads {
    run.record(:amber, 4000 + Int(lead))
    run.record(:blue, 4000 - Int(lead))
  }

  expect run.is_over() and judge(run.finished).balance() is none
}
