// Trials for the other tests to use.
import ./reading { Hint }
import ./trial { Span, Trial, trial_ms }

// A trial that's amber and then blue for these many milliseconds, and undecided for the rest.
pub fn held(hint: Hint, amber: Int = 0, blue: Int = 0) -> Trial {
  var spans = List<Span>()
  if amber > 0 { spans.push(Span { seen: :amber, ms: amber }) }
  if blue > 0 { spans.push(Span { seen: :blue, ms: blue }) }
  if amber + blue < trial_ms { spans.push(Span { seen: none, ms: trial_ms - amber - blue }) }
  Trial { hint, spans }
}
