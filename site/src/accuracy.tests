// A study of how well runs find the balance of made-up viewers, whose true one is known.
import random
import ./reading { Reading }
import ./run { RunUnderWay }
import ./trial { Trial }
import ./verdict { Verdict, judge }
import ./wording { headline }

// At their balance they hold each reading for about `hold_ms`, and `sway` points of hint its way
// make that 2.7 times as long. Their keys follow what they see `late_ms` later. In the trial whose
// index is `odd_trial`, they give the opposite answers.
data MadeUpViewer {
  hold_ms: F64 = 2500.0,
  sway: F64 = 30.0,
  late_ms: Int = 0,
  odd_trial: Int? = none,
}

const prompt = MadeUpViewer {}
const sluggish = MadeUpViewer { hold_ms: 3000.0, sway: 80.0, late_ms: 400 }
const true_balances = [-70, -30, 0, 12, 45, 80]
const step_ms = 100

fn trials_by(viewer: MadeUpViewer, balance: Int, seed: Int) -> List<Trial> {
  var rng = random.new(seed), run = RunUnderWay(), seen = Reading.amber, patience = 1.0
  var unreported = List<Reading?>()
  unreported.grow_by(viewer.late_ms / step_ms, none)
  while not run.is_over() {
    support = F64(run.hint - balance) / (if seen == :blue { viewer.sway } else { -viewer.sway })
    patience -= F64(step_ms) / viewer.hold_ms / support.exp()
    if patience <= 0.0 { (seen, patience) = (seen.other(), 0.3 + 1.4 * rng.float()) }
    unreported.push(if viewer.odd_trial == run.finished.size { seen.other() } else { seen })
    run.record(unreported.remove(0), step_ms)
  }

  run.finished
}

// One try: the verdict on this many runs together.
fn measure(viewer: MadeUpViewer, balance: Int, seed: Int, run_count: Int = 1) -> Verdict {
  var trials = List<Trial>()
  for index in 0..run_count {
    trials.append(trials_by(viewer, balance, seed + 1000 * index))
  }

  judge(trials)
}

// Of 100 tries, how many have a headline that begins with these words.
fn times_told(viewer: MadeUpViewer, balance: Int, words: Str, run_count: Int = 1) -> Int {
  List
    .filled_by(100, seed => headline(measure(viewer, balance, seed, run_count: run_count)))
    .count(told => told.starts_with(words))
}

test "a run finds a prompt, strongly swayed viewer's balance to within eight points" {
  balance = each(true_balances)
  found = measure(prompt, balance, each(0..10)).balance() else panic("no balance was found")
  expect (found - balance).abs() <= 8
}

// The hints grow in steps of 25 points, so a run that's further out than that stopped looking.
test "whichever trial misleads it, a run goes on to look near the true balance" {
  set_time_limit(120s)
  var flat = 0, found_none = 0
  for balance in true_balances {
    for odd_trial in 0..10 {
      for seed in 0..5 {
        match measure(MadeUpViewer { odd_trial }, balance, seed) {
          :balanced(found) => expect (found.center - balance).abs() <= 25
          :flat(found) => {
            expect (found.center - balance).abs() <= 25
            flat += 1
          }
          else => found_none += 1
        }
      }
    }
  }

  // One of these 300 runs ends before it has tried a hint beyond the balance. In six, the odd trial
  // flattens the curve too much for a balance point.
  expect found_none == 1 and flat == 6
}

test "weak sway or strong, a false favorite is seldom named, and a real one usually is" {
  set_time_limit(120s)
  (sway, late_ms, flat_amber, flat_blue) = each(
    (10.0, 0, 0, 0),
    (10.0, 400, 0, 0),
    (50.0, 0, 0, 1),
    (50.0, 400, 0, 0),
    (80.0, 0, 0, 21),
    (80.0, 400, 2, 25),
  )
  viewer = MadeUpViewer { sway, late_ms }
  expect times_told(viewer, 0, "You favor") <= 15

  // A run whose curve is too flat names no favorite, so those are counted exactly.
  for (balance, favorite, flat) in [(45, "amber", flat_amber), (-45, "blue", flat_blue)] {
    expect times_told(viewer, balance, "The hints barely swayed you.") == flat
    expect times_told(viewer, balance, "You favor {favorite}") >= 85 - flat
  }
}

// Each of the last three tests is a table in README.md, so change them together. A table has a
// figure for each of these numbers of runs in a try.
const run_counts = [1, 3, 5]

// Of 600 tries, how many were too flat for a balance, how many others found none, how many missed
// the true one by eight points or more, and the worst miss.
data Misses { flat: Int, found_none: Int, far_off: Int, worst: Int }

fn misses(viewer: MadeUpViewer, run_count: Int) -> Misses {
  var flat = 0, distances = List<Int>()
  for balance in true_balances {
    for seed in 0..100 {
      verdict = measure(viewer, balance, seed, run_count: run_count)
      if verdict is :flat(_) { flat += 1 }
      if verdict.balance() is some(found) { distances.push((found - balance).abs()) }
    }
  }

  Misses {
    flat,
    found_none: 600 - flat - distances.size,
    far_off: distances.count(miss => miss >= 8),
    worst: distances.max() else panic("no balance was found"),
  }
}

test "a viewer who is harder to sway needs more runs for an accurate balance" {
  set_time_limit(360s)
  (viewer, flat, found_none, far_off, worst) = each(
    (prompt, [0, 0, 0], [0, 0, 0], [5, 0, 0], [9, 4, 4]),
    (MadeUpViewer { late_ms: 400 }, [0, 0, 0], [1, 0, 0], [5, 0, 0], [9, 5, 5]),
    (MadeUpViewer { odd_trial: 0 }, [139, 135, 130], [2, 0, 0], [53, 8, 2], [14, 9, 8]),
    (MadeUpViewer { sway: 80.0 }, [57, 14, 5], [4, 0, 0], [171, 34, 4], [25, 11, 8]),
    (sluggish, [51, 22, 5], [6, 0, 0], [201, 74, 21], [23, 13, 12]),
  )
  for i, run_count in run_counts {
    expect misses(viewer, run_count)
      == Misses { flat: flat[i], found_none: found_none[i], far_off: far_off[i], worst: worst[i] }
  }
}

test "a viewer who has no favorite is sometimes told of one, but seldom after more runs" {
  set_time_limit(120s)
  (viewer, times) = each(
    (prompt, [4, 0, 0]),
    (sluggish, [12, 0, 0]),
    (MadeUpViewer { hold_ms: 8000.0 }, [24, 9, 2]),
  )
  expect run_counts.map(count => times_told(viewer, 0, "You favor", run_count: count)) == times
}

test "an unswayed viewer can get a balance by chance, even from more runs if they flip slowly" {
  set_time_limit(360s)
  (hold_ms, times) = each((2500.0, [131, 9, 2]), (8000.0, [569, 454, 412]))
  viewer = MadeUpViewer { hold_ms, sway: F64.infinity() }
  for i, run_count in run_counts {
    verdicts = List.filled_by(600, seed => measure(viewer, 0, seed, run_count: run_count))
    expect verdicts.count(verdict => verdict.balance() is not none) == times[i]
  }
}
