// Chooses each trial's hint from the answers so far.
import ./reading { Hint, full_strength }
import ./trial { Trial, time_seen }
import ./verdict { judge }

// How much further the hint goes each time that it fails to overcome a favorite.
const push = 25

// The first trial has no hint, and so shows the favorite. Hints then grow against the favorite
// until it gives way, and after that they close in on the balance from both sides.
pub fn next_hint(trials: [Trial]) -> Hint {
  last = trials.last() else return 0
  hints = trials.map(trial => Int(trial.hint))
  wanted = match judge(trials) {
    :one_sided(:amber) => (hints.max() else 0) + push
    :one_sided(:blue) => (hints.min() else 0) - push
    :balanced(found) => found.center + away_from(last) * max(24 - 2 * trials.size, 8)
    :backward | :undecided => if last.hint > 0 { -last.hint } else { push - last.hint }
  }

  wanted.clamp(-full_strength, full_strength)
}

// The sign of a hint against whichever reading was held for longer.
fn away_from(trial: Trial) -> Int {
  if time_seen(trial.spans, :blue) > time_seen(trial.spans, :amber) { -1 } else { 1 }
}
