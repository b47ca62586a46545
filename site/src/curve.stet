// Fits an S-shaped curve to how much of the time the blue face was nearer at each hint.
import ./reading { Hint }
import ./trial { Trial, time_seen }

// The curve crosses one half at `center`. It's at 73% a `width` further on, so a narrow curve means
// that a little hint went a long way.
pub data Curve { center: Hint, width: F64 }

const widths = [2.0, 3.0, 4.5, 6.5, 9.0, 12.0, 16.0, 21.0, 28.0, 37.0, 50.0, 70.0, 100.0, 200.0]

fn Curve.log_odds(self, hint: Hint) -> F64 { F64(hint - @center) / @width }

pub fn Curve.blue_share(self, hint: Hint) -> F64 { 1.0 / (1.0 + (-@log_odds(hint)).exp()) }

data Observation { hint: Hint, amber_ms: F64, blue_ms: F64 }

// The negative log of the observation's likelihood. Undecided time has no say in it.
fn Curve.surprise(self, seen: Observation) -> F64 {
  odds = @log_odds(seen.hint)
  seen.amber_ms * odds.exp().log1p() + seen.blue_ms * (-odds).exp().log1p()
}

// The likeliest curve whose center is from `low` to `high`. There are few enough to try them all.
pub fn fit(trials: [Trial], low: Hint, high: Hint) -> Curve {
  require low <= high
  claim low <= result.center <= high

  observations = trials.map(trial => Observation {
    hint: trial.hint,
    amber_ms: F64(time_seen(trial.spans, :amber)),
    blue_ms: F64(time_seen(trial.spans, :blue)),
  })

  var best = Curve { center: low, width: widths[0] }, least = F64.infinity()
  for center in low..=high {
    for width in widths {
      curve = Curve { center, width }
      surprise = observations.sum(seen => curve.surprise(seen))
      if surprise < least { (best, least) = (curve, surprise) }
    }
  }

  best
}
