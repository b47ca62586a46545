// Decides which hint the gallery gives each solid.
import ./reading { Hint }
import ./sessions { Session }
import ./solids { Solid }

pub type Tuning =
  | own(Hint)
  // This solid hasn't been tried, so another's balance stands in as a guess.
  | borrowed(hint: Hint, from: Solid)
  // It has been tried, and no run found a balance.
  | not_found
  | untried

pub fn Tuning.hint(self) -> Hint {
  // A solid with no balance to its name is drawn with no hint.
  claim match self {
    :own(hint) | :borrowed(hint, _) => result == hint
    :not_found | :untried => result == 0
  }

  if self is :own(hint) | :borrowed(hint, _) { hint } else { 0 }
}

// Where several runs would do, the latest one counts.
pub fn tuning_for(solid: Solid, sessions: [Session]) -> Tuning {
  // The gallery makes no balance up. Each is from a run on the solid that it's credited to.
  claim match result {
    :own(hint) => sessions.any(session => session.solid == solid and session.balance() == hint)
    :borrowed(hint, from) =>
      sessions.any(session => session.solid == from and session.balance() == hint)
    else => true
  }

  // A solid that defeated the viewer isn't passed off as balanced with another's hint.
  claim (result is :own(_) | :not_found) == sessions.any(session => session.solid == solid)

  // Nor is a balance overlooked.
  claim if result is :not_found {
    every session in sessions { session.solid != solid or session.balance() is none }
  }

  claim if result is :untried {
    every session in sessions { session.balance() is none }
  }

  // No later run found one that would have done.
  claim if result is :own(hint) | :borrowed(hint, _) {
    any at in 0..sessions.size {
      sessions[at].balance() == hint
        and sessions[at].solid == (if result is :borrowed(_, from) { from } else { solid })
        and (every later in at + 1..sessions.size {
          sessions[later].balance() is none
            or (result is :own(_) and sessions[later].solid != solid)
        })
    }
  }

  is_tried = sessions.any(session => session.solid == solid)
  for session in reverse sessions {
    if is_tried and session.solid != solid { continue }
    hint = session.balance() else continue
    return if is_tried { :own(hint) } else { :borrowed(hint, session.solid) }
  }

  if is_tried { :not_found } else { :untried }
}
