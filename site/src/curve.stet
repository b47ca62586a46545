// Fits an S-shaped curve to how much of the time the blue face was nearer at each hint.
import ./reading { Hint }
import ./trial { Trial, time_seen }

// The curve crosses one half at `center`. It's at 73% a `width` further on, so a narrow curve means
// that a little hint went a long way.
pub data Curve { center: Hint, width: F64 }

const widths = [2.0, 3.0, 4.5, 6.5, 9.0, 12.0, 16.0, 21.0, 28.0, 37.0, 50.0, 70.0, 100.0, 200.0]

fn Curve.log_odds(self, hint: Hint) -> F64 { F64(hint - @center) / @width }

pub fn Curve.blue_share(self, hint: Hint) -> F64 { 1.0 / (1.0 + (-@log_odds(hint)).exp()) }

data Observation { hint: Hint, amber_ms: F64, blue_ms: F64 }

// How surprising a millisecond of amber is, at each hint within `reach` of a curve's center. That's
// slow to work out, and is the same wherever the center is.
data Shape { width: F64, reach: Int, surprises: List<F64> }

fn Shape.new(width: F64, reach: Int) -> Shape {
  surprises = List.filled_by(2 * reach + 1, i => (F64(i - reach) / width).exp().log1p())
  Shape { width, reach, surprises }
}

// The negative log of the observation's likelihood. Undecided time has no say in it.
fn Shape.surprise(self, center: Hint, seen: Observation) -> F64 {
  offset = seen.hint - center
  seen.amber_ms * @surprises[@reach + offset] + seen.blue_ms * @surprises[@reach - offset]
}

// The likeliest curve whose center is from `low` to `high`. There are few enough to try them all.
pub fn fit(trials: [Trial], low: Hint, high: Hint) -> Curve {
  require low <= high
  claim low <= result.center <= high

  observations = trials.map(trial => Observation {
    hint: trial.hint,
    amber_ms: F64(time_seen(trial.spans, :amber)),
    blue_ms: F64(time_seen(trial.spans, :blue)),
  })

  reach = trials.map(trial => max(trial.hint - low, high - trial.hint)).max() else 0
  shapes = widths.map(width => Shape(width, reach))
  var best = Curve { center: low, width: widths[0] }, least = F64.infinity()
  for center in low..=high {
    for shape in shapes {
      curve = Curve { center, width: shape.width }
      surprise = observations.sum(seen => shape.surprise(center, seen))
      if surprise < least { (best, least) = (curve, surprise) }
    }
  }

  best
}
