// Chooses each trial's hint from the answers so far.
import ./reading { Hint, Reading, full_strength }
import ./trial { Trial, total_seen }
import ./verdict { judge }

// How much further the hint goes each time that it fails to overcome a favorite.
const push = 25

// The first trial has no hint, and so shows the favorite. Hints then grow against the favorite
// until it gives way, and after that they close in on the balance from both sides.
pub fn next_hint(trials: [Trial]) -> Hint {
  last = trials.last() else return 0
  wanted = match judge(trials) {
    :one_sided(favorite) => further_against(favorite, trials)
    :backward => further_against(held_longer(trials), trials)
    :balanced(found) | :flat(found) | :too_few(found) =>
      found.center + away_from(last) * max(24 - 2 * trials.size, 8)
    :undecided => if last.hint > 0 { -last.hint } else { push - last.hint }
  }

  wanted.clamp(-full_strength, full_strength)
}

fn further_against(favorite: Reading, trials: [Trial]) -> Int {
  hints = trials.map(trial => Int(trial.hint))
  if favorite == :amber { (hints.max() else 0) + push } else { (hints.min() else 0) - push }
}

fn held_longer(trials: [Trial]) -> Reading {
  if total_seen(trials, :blue) > total_seen(trials, :amber) { :blue } else { :amber }
}

// The sign of a hint against whichever reading was held for longer.
fn away_from(trial: Trial) -> Int {
  if held_longer([trial]) == :blue { -1 } else { 1 }
}
