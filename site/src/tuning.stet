// Decides which hint the gallery gives each solid.
import ./combining { combined_balance, counted_runs }
import ./history { FinishedRun }
import ./reading { Hint }
import ./solids { Solid }

pub type Tuning =
  | own(hint: Hint, run_count: Int)
  // This solid has no counted runs, so another's balance stands in as a guess.
  | borrowed(hint: Hint, from: Solid)
  // It has some, and together they give no balance.
  | not_found
  | untried

pub fn Tuning.hint(self) -> Hint {
  // A solid with no balance to its name is drawn with no hint.
  claim match self {
    :own(hint, _) | :borrowed(hint, _) => result == hint
    :not_found | :untried => result == 0
  }

  if self is :own(hint, _) | :borrowed(hint, _) { hint } else { 0 }
}

// The gallery makes no balance up, and overlooks none. A solid that has counted runs goes by those
// alone, so one that defeated the viewer isn't passed off as balanced with another's hint.
spec fn is_due(tuned: Tuning, solid: Solid, runs: [FinishedRun]) -> Bool {
  counted = counted_runs(solid, runs)
  match tuned {
    :own(hint, run_count) =>
      run_count == counted.size and run_count > 0 and combined_balance(counted) == hint
    :not_found => counted.size > 0 and combined_balance(counted) is none
    :borrowed(hint, from) => counted.size == 0
      and combined_balance(counted_runs(from, runs)) == hint
      and has_no_newer_lender(from, runs)
    :untried => counted.size == 0
      and (every other: Solid { combined_balance(counted_runs(other, runs)) is none })
  }
}

// A solid's newest run that's switched on is always a counted one.
spec fn has_no_newer_lender(from: Solid, runs: [FinishedRun]) -> Bool {
  any at in 0..runs.size {
    runs[at].solid == from
      and runs[at].is_switched_on
      and (every later in at + 1..runs.size {
        not runs[later].is_switched_on
          or combined_balance(counted_runs(runs[later].solid, runs)) is none
      })
  }
}

// One for each of `Solid.all`. The runs are one viewer's, with the oldest first.
pub fn tunings_for(runs: [FinishedRun]) -> List<Tuning> {
  claim result.size == Solid.all.size
  claim every solid: Solid { is_due(result[Int(solid)], solid, runs) }

  // Judging is slow, so it's done once for each solid, however many others borrow from it.
  balances = Solid.all.map(solid => combined_balance(counted_runs(solid, runs)))
  Solid.all.map(solid => tuning_for(solid, runs, balances))
}

fn tuning_for(solid: Solid, runs: [FinishedRun], balances: [Hint?]) -> Tuning {
  proved require balances.size == Solid.all.size
  proved require every other: Solid {
    balances[Int(other)] == combined_balance(counted_runs(other, runs))
  }

  claim is_due(result, solid, runs)

  counted = counted_runs(solid, runs)
  if not counted.is_empty() {
    return if balances[Int(solid)] is some(hint) { :own(hint, counted.size) } else { :not_found }
  }

  for run in reverse runs {
    if run.is_switched_on and balances[Int(run.solid)] is some(hint) {
      return :borrowed(hint, run.solid)
    }
  }

  :untried
}

// Whatever other runs there are, the same counted runs give a solid the same hint.
pub proof fn only_counted_runs_matter(solid: Solid, these: [FinishedRun], those: [FinishedRun]) {
  require counted_runs(solid, these).size > 0
  require counted_runs(solid, these) == counted_runs(solid, those)
  claim if tunings_for(these) returns first {
    if tunings_for(those) returns second { first[Int(solid)] == second[Int(solid)] }
  }
}
