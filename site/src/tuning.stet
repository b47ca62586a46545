// Decides which hint the gallery gives each solid.
import ./combining { combined_balance, counted_runs }
import ./reading { Hint }
import ./sessions { Session }
import ./solids { Solid }

pub type Tuning =
  | own(hint: Hint, run_count: Int)
  // This solid has no counted runs, so another's balance stands in as a guess.
  | borrowed(hint: Hint, from: Solid)
  // It has some, and together they give no balance.
  | not_found
  | untried

pub fn Tuning.hint(self) -> Hint {
  // A solid with no balance to its name is drawn with no hint.
  claim match self {
    :own(hint, _) | :borrowed(hint, _) => result == hint
    :not_found | :untried => result == 0
  }

  if self is :own(hint, _) | :borrowed(hint, _) { hint } else { 0 }
}

// One for each of `Solid.all`. The sessions are one viewer's, with the oldest first.
pub fn tunings_for(sessions: [Session]) -> List<Tuning> {
  // Judging is slow, so it's done once for each solid, however many others borrow from it.
  balances = Solid.all.map(solid => combined_balance(counted_runs(solid, sessions)))
  Solid.all.map(solid => tuning_for(solid, sessions, balances))
}

fn tuning_for(solid: Solid, sessions: [Session], balances: [Hint?]) -> Tuning {
  proved require balances.size == Solid.all.size
  proved require every other: Solid { balances[Int(other)] == combined_balance(counted_runs(other, sessions)) }
  spec counted = counted_runs(solid, sessions)

  // A solid that has counted runs goes by those alone. So one that defeated the viewer isn't passed
  // off as balanced with another's hint.
  claim (result is :own(_, _) | :not_found) == (counted.size > 0)

  // The gallery makes no balance up, and overlooks none.
  claim match result {
    :own(hint, run_count) => combined_balance(counted) == hint and run_count == counted.size
    :not_found => combined_balance(counted) is none
    :borrowed(hint, from) => combined_balance(counted_runs(from, sessions)) == hint
    :untried => every other: Solid { combined_balance(counted_runs(other, sessions)) is none }
  }

  // No solid with a newer counted run has a balance to lend.
  claim if result is :borrowed(_, from) {
    any at in 0..sessions.size {
      sessions[at].solid == from and sessions[at].is_switched_on
        and (every later in at + 1..sessions.size {
          not sessions[later].is_switched_on or combined_balance(counted_runs(sessions[later].solid, sessions)) is none
        })
    }
  }

  runs = counted_runs(solid, sessions)
  if not runs.is_empty() {
    return if balances[Int(solid)] is some(hint) { :own(hint, runs.size) } else { :not_found }
  }

  for session in reverse sessions {
    if session.is_switched_on and balances[Int(session.solid)] is some(hint) {
      return :borrowed(hint, session.solid)
    }
  }

  :untried
}
