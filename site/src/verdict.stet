// Decides whether some trials show a balance point, and where it is.
import ./curve { Curve }
import ./reading { Hint, Reading }
import ./trial { Tally, Trial, ms_toward, tally }

// A stray tap on a key doesn't make a favorite.
pub const least_favor_ms = 1000

pub type Verdict =
  | balanced(Curve)
  // Only this reading was ever favored.
  | one_sided(Reading)
  // Each was favored, but blue only with hints that were further toward amber than amber's were.
  | backward
  // Neither was ever favored.
  | undecided

pub fn Verdict.balance(self) -> Hint? {
  claim (result is not none) == (self is :balanced(_))
  claim if self is :balanced(found) { result == found.center }

  if self is :balanced(found) { found.center } else { none }
}

// All the trials at one setting count together.
pub fn tally_at(trials: [Trial], hint: Hint) -> Tally {
  tally(trials.filter(trial => trial.hint == hint))
}

fn favors(times: Tally, reading: Reading) -> Bool {
  times.time(reading) >= least_favor_ms and times.time(reading) > times.time(reading.other())
}

fn hints_favoring(trials: [Trial], reading: Reading) -> List<Hint> {
  claim result
    == trials.filter(trial => is_favored(trials, trial.hint, reading)).map(trial => trial.hint)

  trials.filter(trial => favors(tally_at(trials, trial.hint), reading)).map(trial => trial.hint)
}

pub fn judge(trials: [Trial]) -> Verdict {
  spec has_amber = any trial in trials { is_favored(trials, trial.hint, :amber) }
  spec has_blue = any trial in trials { is_favored(trials, trial.hint, :blue) }

  // There's a balance point only if the viewer has favored each reading at some setting.
  claim (result is :balanced(_) | :backward) == (has_amber and has_blue)
  claim (result is :one_sided(:amber)) == (has_amber and not has_blue)
  claim (result is :one_sided(:blue)) == (has_blue and not has_amber)

  // It's never a guess beyond the evidence. Amber won on one side of it, and blue on the other.
  claim if result is :balanced(found) {
    (any trial in trials {
      trial.hint <= found.center and is_favored(trials, trial.hint, :amber)
    })
      and (any trial in trials {
        trial.hint >= found.center and is_favored(trials, trial.hint, :blue)
      })
  }

  // Nor does it rest on a fluke, which stronger hints toward the same reading went on to
  // contradict.
  claim if result is :balanced(found) {
    (any trial in trials {
      trial.hint <= found.center and is_upheld(trials, trial.hint, :amber)
    })
      and (any trial in trials {
        trial.hint >= found.center and is_upheld(trials, trial.hint, :blue)
      })
  }

  // Nor is it withheld from a viewer who followed the hints.
  claim if result is :backward {
    every a in trials {
      every b in trials {
        if is_favored(trials, a.hint, :amber) and is_favored(trials, b.hint, :blue) {
          b.hint < a.hint
        }
      }
    }
  }

  match (hints_favoring(trials, :amber).min(), hints_favoring(trials, :blue).max()) {
    (some(low), some(high)) if low <= high => :balanced(curve.fit(trials, low, high))
    (some(_), some(_)) => :backward
    (some(_), none) => :one_sided(:amber)
    (none, some(_)) => :one_sided(:blue)
    (none, none) => :undecided
  }
}

// What the claims mean by "favored", kept apart from the code that they check.
pub spec fn is_favored(trials: [Trial], hint: Hint, winner: Reading) -> Bool {
  loser = if winner == :blue { Reading.amber } else { Reading.blue }
  at_setting = trials.filter(trial => trial.hint == hint)
  ms_toward(at_setting, winner) >= 1000
    and ms_toward(at_setting, winner) > ms_toward(at_setting, loser)
}

// Whether a reading was favored at a setting, and is still ahead once all the settings that are
// further toward it are counted in.
pub spec fn is_upheld(trials: [Trial], hint: Hint, winner: Reading) -> Bool {
  loser = if winner == :blue { Reading.amber } else { Reading.blue }
  onward =
    trials.filter(trial => if winner == :blue { trial.hint >= hint } else { trial.hint <= hint })
  is_favored(trials, hint, winner) and ms_toward(onward, winner) > ms_toward(onward, loser)
}
