// Picks the runs that count toward a solid's balance, and judges them together. Each list of
// runs here is one viewer's, with the oldest first.
import ./history { FinishedRun }
import ./reading { Hint }
import ./solids { Solid }
import ./trial { Trial }
import ./verdict { has_enough_answers, is_barely_swayed, is_upheld, judge }

const most_counted = 5

pub fn counted_runs(solid: Solid, runs: [FinishedRun]) -> List<FinishedRun> {
  spec eligible = runs.filter(run => run.solid == solid and run.is_switched_on)

  // They're the latest five that could count, whatever each found by itself.
  claim result.size == min(eligible.size, 5)
  claim result == eligible[eligible.size - result.size..]

  switched_on = runs.filter(run => run.solid == solid and run.is_switched_on)
  switched_on[max(switched_on.size - most_counted, 0)..]
}

pub fn trials_of(runs: [FinishedRun]) -> List<Trial> { runs.flat_map(run => run.trials) }

pub fn combined_balance(runs: [FinishedRun]) -> Hint? {
  spec trials = runs.flat_map(run => run.trials)

  // Over the runs together, amber was favored on one side of it and blue on the other.
  claim if result is some(hint) {
    (any trial in trials { trial.hint <= hint and is_upheld(trials, trial.hint, :amber) })
      and (any trial in trials { trial.hint >= hint and is_upheld(trials, trial.hint, :blue) })
  }

  // A nearly flat curve gives none, and nor do too few answers. No other viewer who followed the
  // hints is denied one.
  claim if is_barely_swayed(trials) or not has_enough_answers(trials) { result is none }
  claim if result is none and not is_barely_swayed(trials) and has_enough_answers(trials) {
    every a in trials {
      every b in trials {
        if is_upheld(trials, a.hint, :amber) and is_upheld(trials, b.hint, :blue) {
          b.hint < a.hint
        }
      }
    }
  }

  judge(trials_of(runs)).balance()
}
