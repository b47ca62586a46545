import random
import ./verdict { judge }

test "an answer that's held across the end of a trial is split between the two" {
  var run = Run()
  run.record(:amber, 7990)
  run.record(:blue, 4)
  run.record(:blue, 12)
  expect run.finished
    == [Trial { hint: 0, spans: [Span { seen: :amber, ms: 7990 }, Span { seen: :blue, ms: 10 }] }]
  expect run.spans == [Span { seen: :blue, ms: 6 }] and run.hint == 25
}

test "the hint glides to each trial's setting in half a second" {
  var run = Run()
  run.record(:blue, 16_000)
  expect run.shown_hint() == -25
  run.record(:blue, 200)
  expect run.shown_hint() == -35
  run.record(:blue, 300)
  expect run.shown_hint() == -50
}

test "a run ends on its last millisecond, and takes no more" {
  var run = Run()
  run.record(none, 79_999)
  expect not run.is_over()
  run.record(:amber, 500)
  run.record(:blue, 500)
  expect run.is_over() and run.spans.is_empty()
  expect trial.tally(run.finished) == trial.Tally { amber: 1, blue: 0, undecided: 79_999 }
}

test "a run matches a list with an entry for each millisecond" (answers: [(Reading?, u16)]) {
  var run = Run(), expected = List<Reading?>()
  for (seen, ms) in answers {
    run.record(seen, ms)
    expected.grow_by(min(Int(ms), 80_000 - expected.size), seen)
  }

  var found = List<Reading?>()
  for span in run.all_spans() { found.grow_by(span.ms, span.seen) }

  expect found == expected
}

// A made-up viewer who holds each reading for about two and a half seconds at `balance`, and holds
// a reading for longer as the hint moves its way.
fn measure(balance: Int, seed: Int) -> Hint? {
  var rng = random.new(seed), run = Run(), seen = Reading.amber, patience = 1.0
  while not run.is_over() {
    support = F64(run.hint - balance) / (if seen == :blue { 30.0 } else { -30.0 })
    patience -= 0.04 / support.exp()
    if patience <= 0.0 { (seen, patience) = (seen.other(), 0.3 + 1.4 * rng.float()) }
    run.record(seen, 100)
  }

  judge(run.finished).balance()
}

test "a run finds a made-up viewer's balance to within eight points" {
  balance = each(-70, -30, 0, 12, 45, 80)
  found = measure(balance, each(0..10)) else panic("no balance was found")
  expect (found - balance).abs() <= 8
}
