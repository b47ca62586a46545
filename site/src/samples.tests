// Trials, runs and histories for the other tests to use.
import ./history { History, TenTrials }
import ./reading { Hint }
import ./run { RunUnderWay }
import ./trial { Span, Trial, trial_ms }

// A trial that's amber and then blue for these many milliseconds, and undecided for the rest.
pub fn held(hint: Hint, amber: Int = 0, blue: Int = 0) -> Trial {
  var spans = List<Span>()
  if amber > 0 { spans.push(Span { seen: :amber, ms: amber }) }
  if blue > 0 { spans.push(Span { seen: :blue, ms: blue }) }
  if amber + blue < trial_ms { spans.push(Span { seen: none, ms: trial_ms - amber - blue }) }
  Trial { hint, spans }
}

// This lengthens the answers without changing the curve that fits them.
pub fn twice(trials: [Trial]) -> List<Trial> { trials + trials }

// A run whose answers are mirrored on the two sides of `center`, which is therefore its balance.
pub fn balanced_at(center: Int) -> TenTrials {
  [
    held(center - 20, amber: 6000, blue: 1500),
    held(center + 20, amber: 1500, blue: 6000),
    held(center - 50, amber: 8000),
    held(center + 50, blue: 8000),
    held(center - 10, amber: 8000),
    held(center + 10, blue: 8000),
    held(center - 10, amber: 2000, blue: 6000),
    held(center + 10, amber: 6000, blue: 2000),
    held(center, amber: 3000, blue: 3000),
    held(center + 5),
  ]
}

pub fn always_amber() -> TenTrials { List.filled_by(10, i => held(min(25 * i, 100), amber: 8000)) }

// A run with the page's own hints. Each trial is amber for as long as its number gives, and then
// blue.
pub fn answered(amber_ms: fn(Int) -> Int) -> TenTrials {
  var run = RunUnderWay()
  for number in 1..=10 {
    run.record(:amber, amber_ms(number))
    run.record(:blue, trial_ms - amber_ms(number))
  }

  run.finished
}

// What `browsing.run_at` records.
pub fn swaying(ms: Int) -> TenTrials {
  answered(number => if number % 2 == 1 { ms } else { trial_ms - ms })
}

pub fn strong() -> TenTrials {
  answered(number => if number is 3 | 5 | 7 | 9 { 0 } else { trial_ms })
}

// This has exactly 30 seconds of answers, less `short_by` milliseconds at the end.
pub fn brief(short_by: Int = 0) -> TenTrials {
  var run = RunUnderWay()
  for number in 1..=10 {
    amber = if number % 2 == 1 { 2250 } else { 750 }
    answered_ms = if number == 10 { 3000 - short_by } else { 3000 }
    run.record(:amber, amber)
    run.record(:blue, answered_ms - amber)
    run.record(none, trial_ms - answered_ms)
  }

  run.finished
}

// Run 1 is Me's, at 6,000. Run 2 is at 2,000, by Jeff, who is viewer 2 and is chosen.
pub fn me_and_jeff() -> History {
  var history = History {}
  _ = history.add(1, :cube, Clock.now(), swaying(6000))
  history.roster.add("Jeff")
  _ = history.add(2, :cube, Clock.now(), swaying(2000))
  history
}

// Jeff also has run 3, at 2,000 on the star.
pub fn me_and_jeff_with_a_star() -> History {
  var history = me_and_jeff()
  _ = history.add(2, :star, Clock.now(), swaying(2000))
  history
}

// A run at 6,000 and the strong run, as the page saved them before it had viewers or switches.
pub const before_viewers: [u8] = embed "before_viewers.json"

// Me has runs 7 and 8.
pub fn two_runs() -> History {
  var history = History { last_id: 6 }
  _ = history.add(1, :cube, Clock.now(), balanced_at(20))
  _ = history.add(1, :star, Clock.now(), always_amber())
  history
}
