// Decides which hint the gallery gives each solid.
import ./combining { combined_balance, counted_runs }
import ./reading { Hint }
import ./sessions { Session }
import ./solids { Solid }

pub type Tuning =
  | own(hint: Hint, run_count: Int)
  // This solid has no counted runs, so another's balance stands in as a guess.
  | borrowed(hint: Hint, from: Solid)
  // It has some, and together they give no balance.
  | not_found
  | untried

pub fn Tuning.hint(self) -> Hint {
  // A solid with no balance to its name is drawn with no hint.
  claim match self {
    :own(hint, _) | :borrowed(hint, _) => result == hint
    :not_found | :untried => result == 0
  }

  if self is :own(hint, _) | :borrowed(hint, _) { hint } else { 0 }
}

// The gallery makes no balance up, and overlooks none. A solid that has counted runs goes by those
// alone, so one that defeated the viewer isn't passed off as balanced with another's hint.
spec fn is_due(tuned: Tuning, solid: Solid, sessions: [Session]) -> Bool {
  counted = counted_runs(solid, sessions)
  match tuned {
    :own(hint, run_count) =>
      run_count == counted.size and run_count > 0 and combined_balance(counted) == hint
    :not_found => counted.size > 0 and combined_balance(counted) is none
    :borrowed(hint, from) => counted.size == 0
      and combined_balance(counted_runs(from, sessions)) == hint
      and has_no_newer_lender(from, sessions)
    :untried => counted.size == 0
      and (every other: Solid { combined_balance(counted_runs(other, sessions)) is none })
  }
}

// A solid's newest run that's switched on is always a counted one.
spec fn has_no_newer_lender(from: Solid, sessions: [Session]) -> Bool {
  any at in 0..sessions.size {
    sessions[at].solid == from
      and sessions[at].is_switched_on
      and (every later in at + 1..sessions.size {
        not sessions[later].is_switched_on
          or combined_balance(counted_runs(sessions[later].solid, sessions)) is none
      })
  }
}

// One for each of `Solid.all`. The sessions are one viewer's, with the oldest first.
pub fn tunings_for(sessions: [Session]) -> List<Tuning> {
  claim result.size == Solid.all.size
  claim every solid: Solid { is_due(result[Int(solid)], solid, sessions) }

  // Judging is slow, so it's done once for each solid, however many others borrow from it.
  balances = Solid.all.map(solid => combined_balance(counted_runs(solid, sessions)))
  Solid.all.map(solid => tuning_for(solid, sessions, balances))
}

fn tuning_for(solid: Solid, sessions: [Session], balances: [Hint?]) -> Tuning {
  proved require balances.size == Solid.all.size
  proved require every other: Solid {
    balances[Int(other)] == combined_balance(counted_runs(other, sessions))
  }

  claim is_due(result, solid, sessions)

  runs = counted_runs(solid, sessions)
  if not runs.is_empty() {
    return if balances[Int(solid)] is some(hint) { :own(hint, runs.size) } else { :not_found }
  }

  for session in reverse sessions {
    if session.is_switched_on and balances[Int(session.solid)] is some(hint) {
      return :borrowed(hint, session.solid)
    }
  }

  :untried
}

// Whatever other runs there are, the same counted runs give a solid the same hint.
pub proof fn only_counted_runs_matter(solid: Solid, these: [Session], those: [Session]) {
  require counted_runs(solid, these).size > 0
  require counted_runs(solid, these) == counted_runs(solid, those)
  claim if tunings_for(these) returns first {
    if tunings_for(those) returns second { first[Int(solid)] == second[Int(solid)] }
  }
}
