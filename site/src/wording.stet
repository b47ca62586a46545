// Puts hints and verdicts into words.
import ./curve { Curve }
import ./drawing { nearest_eye }
import ./reading { Hint, full_strength, hinted_reading }
import ./roster { NameProblem, longest_name }
import ./solids { Solid }
import ./tuning { Tuning }
import ./verdict { Verdict, least_answered_ms }

// One run can't tell a balance that's this close to 0 from having no favorite.
const even_within = 5

// Chance can put a wide curve's center far from 0. So a favorite also has to get this share of the
// time with no hint.
const clear_share = 0.6

pub fn hint_text(hint: Hint) -> Text {
  if hint == 0 { "no hint" } else { "{hint.abs()}% toward {hinted_reading(hint).name}" }
}

pub fn seconds(ms: Int) -> Text { "{(F64(ms) / 1000.0).to_fixed(1)} s" }

// How far away a solid with a radius of 5 cm would be, to have this much perspective.
fn distance(hint: Hint) -> Text {
  if hint == 0 { return "infinitely far" }
  cm = F64(5 * nearest_eye * full_strength) / F64(hint.abs())
  if cm < 100.0 { "{cm.to_fixed(0)} cm" } else { "{(cm / 100.0).to_fixed(1)} m" }
}

pub fn perspective(solid: Solid, hint: Hint) -> Text {
  "That’s the perspective of a real {solid.name}, about 10 cm from tip to tip, seen from "
    + "{distance(hint)} away."
}

fn has_favorite(found: Curve) -> Bool {
  blue = found.blue_share(0)
  found.center.abs() > even_within and max(blue, 1.0 - blue) >= clear_share
}

pub fn headline(verdict: Verdict) -> Text {
  match verdict {
    :balanced(found) if not has_favorite(found) => "You have no clear favorite."
    :balanced(found) => {
      favorite = hinted_reading(found.center).other()
      "You favor {favorite.name}. A hint of {found.center.abs()}% evens it out."
    }
    :flat(_) => "The hints barely swayed you."
    :too_few(_) => "There were too few answers."
    :one_sided(favorite) => "{favorite.title} stayed your favorite."
    :backward => "The hints didn’t settle it."
    :undecided => "Neither face won."
  }
}

pub fn explanation(verdict: Verdict, solid: Solid) -> Text {
  match verdict {
    :balanced(found) => "Your balance point is {hint_text(found.center)}, where each face should "
      + "seem nearer half the time. {perspective(solid, found.center)}"
    :flat(_) =>
      "There’s no balance point, because your answers changed too little as the hints changed."
    :too_few(_) => "There’s no balance point, because you answered for less than "
      + "{least_answered_ms / 1000} seconds."
    :one_sided(favorite) => "There’s no balance point, because you didn’t favor "
      + "{favorite.other().name} at any setting."
    :backward => "There’s no balance point, because a face that you favored at one setting lost "
      + "out when the hints went further toward it."
    :undecided => "There’s no balance point, because you didn’t favor either face at any setting."
  }
}

pub fn advice(verdict: Verdict) -> Text {
  // Swapped keys look like a favorite that won't give way, or like going against the hints.
  which_key = "The left key is for amber, and the right one for blue."

  match verdict {
    :balanced(_) => "One run gives an estimate. Measure again to see how steady it is."
    :flat(_) => "Follow what you see without forcing a flip, and measure again."
    :too_few(_) => "Keep answering, and measure again."
    :one_sided(favorite) => "On the first screen, hold the {favorite.other().name} key to see the "
      + "other reading, and try to keep it as you let go. {which_key}"
    :backward => "That can happen by chance, so measure again. {which_key}"
    :undecided => "Keep a key held down for as long as its face seems nearer. Taps aren’t enough."
  }
}

// These two are given each counted run's own balance.
pub fn spread(balances: [Hint?]) -> Text? {
  found = balances.filter_map(balance => balance).sorted()
  if found.size < 2 { return none }
  (low, high) = (found[0], found[found.size - 1])
  if low == high { return "By themselves, they agreed on {hint_text(low)}." }
  "By themselves, they ranged from {hint_text(low)} to {hint_text(high)}."
}

pub fn found_none(balances: [Hint?]) -> Text? {
  match balances.count(balance => balance is none) {
    0 => none
    1 => "1 found no balance by itself."
    count => "{count} found no balance by themselves."
  }
}

pub fn caption(tuned: Tuning) -> Text {
  match tuned {
    :own(hint, run_count) => {
      balanced = if hint == 0 { "Balanced with no hint" } else { "Balanced at {hint_text(hint)}" }
      if run_count > 1 { "{balanced}, from {run_count} runs" } else { balanced }
    }
    :borrowed(hint, from) => "A guess from your {from.name}: {hint_text(hint)}"
    :not_found => "No balance point found, so no hint"
    :untried => "Not measured, so no hint"
  }
}

pub fn refusal(problem: NameProblem) -> Text {
  match problem {
    :blank => "A name can’t be blank."
    :too_long => "A name can have at most {longest_name} characters."
    :taken => "Another viewer already has that name."
  }
}
