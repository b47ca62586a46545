// Decides which hint the gallery gives each solid.
import ./reading { Hint }
import ./sessions { Session }
import ./solids { Solid }

pub type Tuning =
  | own(Hint)
  // This solid hasn't been tried, so another's balance stands in as a guess.
  | borrowed(hint: Hint, from: Solid)
  // It has been tried, and no run found a balance.
  | not_found
  | untried

pub fn Tuning.hint(self) -> Hint {
  if self is :own(hint) | :borrowed(hint, _) { hint } else { 0 }
}

// Where several runs would do, the latest one counts.
pub fn tuning_for(solid: Solid, sessions: [Session]) -> Tuning {
  // The gallery makes no balance up. Each is from a run on the solid that it's credited to.
  claim match result {
    :own(hint) => sessions.any(session => session.solid == solid and session.balance() == hint)
    :borrowed(hint, from) =>
      sessions.any(session => session.solid == from and session.balance() == hint)
    else => true
  }

  // A solid that defeated the viewer isn't passed off as balanced with another's hint.
  claim (result is :own(_) | :not_found) == sessions.any(session => session.solid == solid)

  is_tried = sessions.any(session => session.solid == solid)
  for session in reverse sessions {
    if is_tried and session.solid != solid { continue }
    hint = session.balance() else continue
    return if is_tried { :own(hint) } else { :borrowed(hint, session.solid) }
  }

  if is_tried { :not_found } else { :untried }
}
