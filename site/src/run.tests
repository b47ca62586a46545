import random
import ./verdict { Verdict, judge }
import ./wording { headline }

test "an answer that's held across the end of a trial is split between the two" {
  var run = Run()
  run.record(:amber, 7990)
  run.record(:blue, 4)
  run.record(:blue, 12)
  expect run.finished
    == [Trial { hint: 0, spans: [Span { seen: :amber, ms: 7990 }, Span { seen: :blue, ms: 10 }] }]
  expect run.spans == [Span { seen: :blue, ms: 6 }] and run.hint == 25
}

test "the hint glides to each trial's setting in half a second" {
  var run = Run()
  run.record(:blue, 16_000)
  expect run.shown_hint() == -25
  run.record(:blue, 200)
  expect run.shown_hint() == -35
  run.record(:blue, 300)
  expect run.shown_hint() == -50
}

test "a run ends on its last millisecond, and takes no more" {
  var run = Run()
  run.record(none, 79_999)
  expect not run.is_over()
  run.record(:amber, 500)
  run.record(:blue, 500)
  expect run.is_over() and run.spans.is_empty()
  expect trial.tally(run.finished) == trial.Tally { amber: 1, blue: 0, undecided: 79_999 }
}

test "a run matches a list with an entry for each millisecond" (answers: [(Reading?, u16)]) {
  var run = Run(), expected = List<Reading?>()
  for (seen, ms) in answers {
    run.record(seen, ms)
    expected.grow_by(min(Int(ms), 80_000 - expected.size), seen)
  }

  var found = List<Reading?>()
  for span in run.all_spans() { found.grow_by(span.ms, span.seen) }

  expect found == expected
}

test "a first impression that never returns isn't a balance point, and the hints keep growing" {
  var run = Run()
  run.record(:amber, 8000)
  run.record(:blue, 72_000)
  expect judge(run.finished).balance() is none
  expect run.finished.last()?.hint == -100
}

// The claims take the curve's fit on trust, so this goes by the answers alone.
test "answers that stay near even in every trial never give a balance point" (leads: [i8; 10]) {
  var run = Run()
  for lead in leads {
    run.record(:amber, 4000 + Int(lead))
    run.record(:blue, 4000 - Int(lead))
  }

  expect run.is_over() and judge(run.finished).balance() is none
}

// A made-up viewer. At their balance they hold each reading for about `hold_ms`, and `sway` points
// of hint its way make that 2.7 times as long. Their keys follow what they see `late_ms` later.
// In the trial whose index is `odd_trial`, they give the opposite answers.
data Viewer { hold_ms: F64 = 2500.0, sway: F64 = 30.0, late_ms: Int = 0, odd_trial: Int? = none }

const step_ms = 100
const sluggish = Viewer { hold_ms: 3000.0, sway: 80.0, late_ms: 400 }

fn trials_by(viewer: Viewer, balance: Int, seed: Int) -> List<Trial> {
  var rng = random.new(seed), run = Run(), seen = Reading.amber, patience = 1.0
  var unreported = List<Reading?>()
  unreported.grow_by(viewer.late_ms / step_ms, none)
  while not run.is_over() {
    support = F64(run.hint - balance) / (if seen == :blue { viewer.sway } else { -viewer.sway })
    patience -= F64(step_ms) / viewer.hold_ms / support.exp()
    if patience <= 0.0 { (seen, patience) = (seen.other(), 0.3 + 1.4 * rng.float()) }
    unreported.push(if viewer.odd_trial == run.finished.size { seen.other() } else { seen })
    run.record(unreported.remove(0), step_ms)
  }

  run.finished
}

fn measure(viewer: Viewer, balance: Int, seed: Int) -> Verdict {
  judge(trials_by(viewer, balance, seed))
}

test "a run finds a prompt, strongly swayed viewer's balance to within eight points" {
  balance = each(-70, -30, 0, 12, 45, 80)
  found = measure(Viewer {}, balance, each(0..10)).balance() else panic("no balance was found")
  expect (found - balance).abs() <= 8
}

// The hints grow in steps of 25 points, so a run that's further out than that stopped looking.
test "whichever trial misleads it, a run goes on to look near the true balance" {
  set_time_limit(120s)
  var flat = 0, found_none = 0
  for balance in [-70, -30, 0, 12, 45, 80] {
    for odd_trial in 0..10 {
      for seed in 0..5 {
        match measure(Viewer { odd_trial }, balance, seed) {
          :balanced(found) => expect (found.center - balance).abs() <= 25
          :flat(found) => {
            expect (found.center - balance).abs() <= 25
            flat += 1
          }
          else => found_none += 1
        }
      }
    }
  }

  // One of these 300 runs ends before it has tried a hint beyond the balance. In six, the odd trial
  // flattens the curve too much for a balance point.
  expect found_none == 1 and flat == 6
}

// Of 600 tries, how many were too flat for a balance, how many others found none, how many missed
// the true one by eight points or more, and the worst miss.
fn misses(viewer: Viewer, run_count: Int = 1) -> (Int, Int, Int, Int) {
  var flat = 0, distances = List<Int>()
  for balance in [-70, -30, 0, 12, 45, 80] {
    for seed in 0..100 {
      outcome = combine(viewer, balance, seed, run_count)
      if outcome is :flat(_) { flat += 1 }
      if outcome.balance() is some(found) { distances.push((found - balance).abs()) }
    }
  }

  worst = distances.max() else panic("no balance was found")
  (flat, 600 - flat - distances.size, distances.count(miss => miss >= 8), worst)
}

// README.md quotes the figures in these three tests, so change it with them.
test "a run is less accurate for a viewer who is harder to sway" {
  set_time_limit(120s)
  (viewer, flat, found_none, count, worst) = each(
    (Viewer {}, 0, 0, 5, 9),
    (Viewer { late_ms: 400 }, 0, 1, 5, 9),
    (Viewer { odd_trial: 0 }, 139, 2, 53, 14),
    (Viewer { sway: 80.0 }, 57, 4, 171, 25),
    (sluggish, 51, 6, 201, 23),
  )
  expect misses(viewer) == (flat, found_none, count, worst)
}

test "a viewer whom hints don't sway can still get a balance by chance" {
  set_time_limit(120s)
  (hold_ms, times) = each((2500.0, 131), (8000.0, 569))
  viewer = Viewer { hold_ms, sway: F64.infinity() }
  outcomes = List.filled_by(600, seed => measure(viewer, 0, seed))
  expect outcomes.count(outcome => outcome.balance() is not none) == times
}

test "a viewer who has no favorite is sometimes told of one" {
  (viewer, times) = each((Viewer {}, 4), (sluggish, 12), (Viewer { hold_ms: 8000.0 }, 24))
  expect times_told(viewer, 0, "You favor") == times
}

test "weak sway or strong, a false favorite is seldom named, and a real one usually is" {
  set_time_limit(120s)
  (sway, late_ms, flat_amber, flat_blue) = each(
    (10.0, 0, 0, 0),
    (10.0, 400, 0, 0),
    (50.0, 0, 0, 1),
    (50.0, 400, 0, 0),
    (80.0, 0, 0, 21),
    (80.0, 400, 2, 25),
  )
  viewer = Viewer { sway, late_ms }
  expect times_told(viewer, 0, "You favor") <= 15

  // A run whose curve is too flat names no favorite, so those are counted exactly.
  for (balance, favorite, flat) in [(45, "amber", flat_amber), (-45, "blue", flat_blue)] {
    expect times_told(viewer, balance, "The hints barely swayed you.") == flat
    expect times_told(viewer, balance, "You favor {favorite}") >= 85 - flat
  }
}

// Of 100 tries, how many have a headline that begins with these words.
fn times_told(viewer: Viewer, balance: Int, words: Str, run_count: Int = 1) -> Int {
  headlines = List.filled_by(100, seed => headline(combine(viewer, balance, seed, run_count)))
  headlines.count(told => told.starts_with(words))
}

// The verdict on several runs together. The first is the one that `measure` makes with this seed.
fn combine(viewer: Viewer, balance: Int, seed: Int, run_count: Int) -> Verdict {
  var trials = List<Trial>()
  for index in 0..run_count {
    trials.append(trials_by(viewer, balance, seed + 1000 * index))
  }

  judge(trials)
}

// README.md quotes these figures too.
test "three runs together are more accurate than one, and five than three" {
  set_time_limit(240s)
  (viewer, with_three, with_five) = each(
    (Viewer {}, (0, 0, 0, 4), (0, 0, 0, 4)),
    (Viewer { late_ms: 400 }, (0, 0, 0, 5), (0, 0, 0, 5)),
    (Viewer { odd_trial: 0 }, (135, 0, 8, 9), (130, 0, 2, 8)),
    (Viewer { sway: 80.0 }, (14, 0, 34, 11), (5, 0, 4, 8)),
    (sluggish, (22, 0, 74, 13), (5, 0, 21, 12)),
  )
  expect misses(viewer, run_count: 3) == with_three and misses(viewer, run_count: 5) == with_five
}

test "more runs seldom give an unswayed viewer a balance, unless they're slow to flip" {
  set_time_limit(240s)
  (hold_ms, run_count, times) =
    each((2500.0, 3, 9), (2500.0, 5, 2), (8000.0, 3, 454), (8000.0, 5, 412))
  viewer = Viewer { hold_ms, sway: F64.infinity() }
  outcomes = List.filled_by(600, seed => combine(viewer, 0, seed, run_count))
  expect outcomes.count(outcome => outcome.balance() is not none) == times
}

test "more runs seldom name a favorite that isn't there" {
  set_time_limit(120s)
  (viewer, times) =
    each((Viewer {}, [0, 0]), (sluggish, [0, 0]), (Viewer { hold_ms: 8000.0 }, [9, 2]))
  expect [3, 5].map(count => times_told(viewer, 0, "You favor", run_count: count)) == times
}
