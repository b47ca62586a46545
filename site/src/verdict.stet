// Decides whether some trials show a balance point, and where it is.
import ./curve { Curve }
import ./reading { Hint, Reading }
import ./trial { Tally, Trial, ms_toward, tally }

// A stray tap on a key doesn't make a favorite.
const least_favor_ms = 1000

// A balance needs this much of amber and blue together.
pub const least_answered_ms = 30_000

// A curve that's this wide is nearly flat, so its center could easily be somewhere else.
const flat_width = 70.0

pub type Verdict =
  | balanced(Curve)
  // The hints barely swayed the viewer. This curve can aim the next hint, but isn't to be shown.
  | flat(Curve)
  // This would be a balance, if there were more answers. It too can only aim the next hint.
  | too_few(Curve)
  // Only this reading was ever favored.
  | one_sided(Reading)
  // Each was favored, but one of them gave way as the hints moved further toward it.
  | backward
  // Neither was ever favored.
  | undecided

pub fn Verdict.balance(self) -> Hint? {
  claim (result is not none) == (self is :balanced(_))
  claim if self is :balanced(found) { result == found.center }

  if self is :balanced(found) { found.center } else { none }
}

// All the trials at one setting count together.
pub fn tally_at(trials: [Trial], hint: Hint) -> Tally {
  tally(trials.filter(trial => trial.hint == hint))
}

fn favors(times: Tally, reading: Reading) -> Bool {
  times.time(reading) >= least_favor_ms and times.time(reading) > times.time(reading.other())
}

fn ever_favors(trials: [Trial], reading: Reading) -> Bool {
  claim result == (any trial in trials { is_favored(trials, trial.hint, reading) })

  trials.any(trial => favors(tally_at(trials, trial.hint), reading))
}

// The time at one setting, and at all those that are further toward a reading.
fn tally_onward(trials: [Trial], hint: Hint, toward: Reading) -> Tally {
  tally(trials.filter(trial => if toward == :blue {
    trial.hint >= hint
  } else {
    trial.hint <= hint
  }))
}

// One trial can go either way by chance, so a win doesn't count if stronger hints then undid it.
fn upholds(trials: [Trial], hint: Hint, reading: Reading) -> Bool {
  claim result == is_upheld(trials, hint, reading)

  onward = tally_onward(trials, hint, reading)
  favors(tally_at(trials, hint), reading) and onward.time(reading) > onward.time(reading.other())
}

fn hints_upholding(trials: [Trial], reading: Reading) -> List<Hint> {
  claim result
    == trials.filter(trial => is_upheld(trials, trial.hint, reading)).map(trial => trial.hint)

  trials.filter(trial => upholds(trials, trial.hint, reading)).map(trial => trial.hint)
}

pub fn judge(trials: [Trial]) -> Verdict {
  spec has_amber = any trial in trials { is_favored(trials, trial.hint, :amber) }
  spec has_blue = any trial in trials { is_favored(trials, trial.hint, :blue) }

  // There's a balance point only if the viewer has favored each reading at some setting.
  claim (result is :balanced(_) | :flat(_) | :too_few(_) | :backward) == (has_amber and has_blue)
  claim (result is :one_sided(:amber)) == (has_amber and not has_blue)
  claim (result is :one_sided(:blue)) == (has_blue and not has_amber)

  claim keeps_balance_rule(trials, result.balance())

  // Where there's no balance, the reason that's given is the true one.
  claim (result is :flat(_)) == is_barely_swayed(trials)
  claim if result is :too_few(found) {
    is_between_upheld(trials, found.center) and not has_enough_answers(trials)
  }

  claim if result is :backward { leaves_no_room(trials) }

  if hints_upholding(trials, :amber).min() is some(low)
      and hints_upholding(trials, :blue).max() is some(high)
      and low <= high {
    found = curve.fit(trials, low, high)
    if found.width >= flat_width { return :flat(found) }
    times = tally(trials)
    if times.amber + times.blue < least_answered_ms { return :too_few(found) }
    return :balanced(found)
  }

  match (ever_favors(trials, :amber), ever_favors(trials, :blue)) {
    (true, true) => :backward
    (true, false) => :one_sided(:amber)
    (false, true) => :one_sided(:blue)
    (false, false) => :undecided
  }
}

// When trials give a balance point, and where it may be. This and the spec functions below it are
// kept apart from the code that they check.
pub spec fn keeps_balance_rule(trials: [Trial], balance: Hint?) -> Bool {
  is_sound = has_enough_answers(trials) and not is_barely_swayed(trials)
  match balance {
    // It rests on no guess or fluke, nor on a few seconds of answers or a nearly flat curve.
    some(hint) => is_sound and is_between_upheld(trials, hint)
    // Nor is it withheld from any other viewer who followed the hints.
    none => not is_sound or leaves_no_room(trials)
  }
}

// Whether amber was upheld on one side of this hint, and blue on the other.
spec fn is_between_upheld(trials: [Trial], hint: Hint) -> Bool {
  (any trial in trials { trial.hint <= hint and is_upheld(trials, trial.hint, :amber) })
    and (any trial in trials { trial.hint >= hint and is_upheld(trials, trial.hint, :blue) })
}

// Whether blue was never upheld at or beyond a setting at which amber was.
spec fn leaves_no_room(trials: [Trial]) -> Bool {
  every a in trials {
    every b in trials {
      if is_upheld(trials, a.hint, :amber) and is_upheld(trials, b.hint, :blue) { b.hint < a.hint }
    }
  }
}

spec fn is_favored(trials: [Trial], hint: Hint, winner: Reading) -> Bool {
  loser = if winner == :blue { Reading.amber } else { Reading.blue }
  at_setting = trials.filter(trial => trial.hint == hint)
  ms_toward(at_setting, winner) >= 1000
    and ms_toward(at_setting, winner) > ms_toward(at_setting, loser)
}

// Whether a reading was favored at a setting, and is still ahead once all the settings that are
// further toward it are counted in.
spec fn is_upheld(trials: [Trial], hint: Hint, winner: Reading) -> Bool {
  loser = if winner == :blue { Reading.amber } else { Reading.blue }
  onward =
    trials.filter(trial => if winner == :blue { trial.hint >= hint } else { trial.hint <= hint })
  is_favored(trials, hint, winner) and ms_toward(onward, winner) > ms_toward(onward, loser)
}

spec fn has_enough_answers(trials: [Trial]) -> Bool {
  ms_toward(trials, :amber) + ms_toward(trials, :blue) >= 30_000
}

// Whether the upheld settings leave room for a balance, but the likeliest curve is nearly flat.
spec fn is_barely_swayed(trials: [Trial]) -> Bool {
  amber = trials.filter(trial => is_upheld(trials, trial.hint, :amber)).map(trial => trial.hint)
  blue = trials.filter(trial => is_upheld(trials, trial.hint, :blue)).map(trial => trial.hint)
  amber.min() is some(low)
    and blue.max() is some(high)
    and low <= high
    and curve.fit(trials, low, high).width >= 70.0
}
