// Picks the runs that count toward a solid's balance, and judges them together. Each list of
// runs here is one viewer's, with the oldest first.
import ./history { FinishedRun }
import ./reading { Hint }
import ./solids { Solid }
import ./trial { Trial }
import ./verdict { judge, keeps_balance_rule }

const most_counted = 5

pub fn counted_runs(solid: Solid, runs: [FinishedRun]) -> List<FinishedRun> {
  spec eligible = runs.filter(run => run.solid == solid and run.is_switched_on)

  // They're the latest five that could count, whatever each found by itself.
  claim result.size == min(eligible.size, 5)
  claim result == eligible[eligible.size - result.size..]

  switched_on = runs.filter(run => run.solid == solid and run.is_switched_on)
  switched_on[max(switched_on.size - most_counted, 0)..]
}

pub fn trials_of(runs: [FinishedRun]) -> List<Trial> { runs.flat_map(run => run.trials) }

pub fn combined_balance(runs: [FinishedRun]) -> Hint? {
  // The rule for one run holds of all their trials together.
  claim keeps_balance_rule(runs.flat_map(run => run.trials), result)

  judge(trials_of(runs)).balance()
}
