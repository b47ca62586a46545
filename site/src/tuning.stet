// Decides which hint the gallery gives each solid.
import ./combining { combined_balance, counted_runs }
import ./reading { Hint }
import ./sessions { Session }
import ./solids { Solid }

pub type Tuning =
  | own(hint: Hint, run_count: Int)
  // This solid has no counted runs, so another's balance stands in as a guess.
  | borrowed(hint: Hint, from: Solid)
  // It has some, and together they give no balance.
  | not_found
  | untried

pub fn Tuning.hint(self) -> Hint {
  // A solid with no balance to its name is drawn with no hint.
  claim match self {
    :own(hint, _) | :borrowed(hint, _) => result == hint
    :not_found | :untried => result == 0
  }

  if self is :own(hint, _) | :borrowed(hint, _) { hint } else { 0 }
}

// `sessions` are one viewer's, with the oldest first.
pub fn tuning_for(solid: Solid, sessions: [Session]) -> Tuning {
  spec counted = counted_runs(solid, sessions)

  // A solid that has counted runs goes by those alone. So one that defeated the viewer isn't passed
  // off as balanced with another's hint.
  claim (result is :own(_, _) | :not_found) == (counted.size > 0)

  // The gallery makes no balance up, and overlooks none.
  claim match result {
    :own(hint, run_count) => combined_balance(counted) == hint and run_count == counted.size
    :not_found => combined_balance(counted) is none
    :borrowed(hint, from) => combined_balance(counted_runs(from, sessions)) == hint
    :untried => every other: Solid { combined_balance(counted_runs(other, sessions)) is none }
  }

  // No solid with a newer counted run has a balance to lend.
  claim if result is :borrowed(_, from) {
    any at in 0..sessions.size {
      sessions[at].solid == from and sessions[at].is_switched_on
        and (every later in at + 1..sessions.size {
          not sessions[later].is_switched_on or combined_balance(counted_runs(sessions[later].solid, sessions)) is none
        })
    }
  }

  runs = counted_runs(solid, sessions)
  if not runs.is_empty() {
    return if combined_balance(runs) is some(hint) { :own(hint, runs.size) } else { :not_found }
  }

  // Judging is slow, so each solid is asked only once.
  var asked = List<Solid>()
  for session in reverse sessions {
    if not session.is_switched_on or asked.has(session.solid) { continue }
    if combined_balance(counted_runs(session.solid, sessions)) is some(hint) {
      return :borrowed(hint, session.solid)
    }

    asked.push(session.solid)
  }

  :untried
}
