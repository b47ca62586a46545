// A trial is eight seconds of looking at one setting of the hint.
import json { Json }
import ./reading { Hint, Reading }

pub const trial_ms = 8000

pub type SpanLength = Int where 1 <= it <= trial_ms

// A stretch of time in which the viewer's answer didn't change. `seen` is none if it was undecided.
pub data Span { seen: Reading?, ms: SpanLength }

pub data Trial { hint: Hint, spans: List<Span> } where length(spans) == trial_ms
pub Trial is Json

// What the claims take spans to mean: a list with one answer for each millisecond. These three are
// kept apart from the code that they check.
pub spec fn each_ms(spans: [Span]) -> [Reading?] {
  spans.flat_map(span => held_for(span.seen, span.ms))
}

pub spec fn held_for(seen: Reading?, ms: Int) -> [Reading?] {
  claim result.size == max(ms, 0)
  claim every wanted: Reading? {
    result.count(answer => answer == wanted) == (if wanted == seen { result.size } else { 0 })
  }

  range_list(0, ms).map(_ => seen)
}

pub spec fn ms_toward(trials: [Trial], seen: Reading?) -> Int {
  trials.sum(trial => each_ms(trial.spans).count(answer => answer == seen))
}

pub fn length(spans: [Span]) -> Int {
  claim result == each_ms(spans).size

  spans.sum(span => Int(span.ms))
}

pub fn spans_of(trials: [Trial]) -> List<Span> { trials.flat_map(trial => trial.spans) }

pub fn time_seen(spans: [Span], seen: Reading?) -> Int {
  claim result == each_ms(spans).count(answer => answer == seen)

  spans.sum(span => if span.seen == seen { Int(span.ms) } else { 0 })
}

// Milliseconds, by what they count toward.
pub data Tally { amber: Int, blue: Int, undecided: Int }

pub fn Tally.time(self, reading: Reading) -> Int {
  if reading == :amber { @amber } else { @blue }
}

pub fn tally(trials: [Trial]) -> Tally {
  // Every millisecond counts toward exactly one of the three.
  claim result.amber + result.blue + result.undecided == trials.size * 8000

  // That one is the answer that was recorded for it.
  claim result.amber == ms_toward(trials, :amber)
  claim result.blue == ms_toward(trials, :blue)
  claim result.undecided == ms_toward(trials, none)

  Tally {
    amber: total_seen(trials, :amber),
    blue: total_seen(trials, :blue),
    undecided: total_seen(trials, none),
  }
}

pub fn total_seen(trials: [Trial], seen: Reading?) -> Int {
  trials.sum(trial => time_seen(trial.spans, seen))
}

// When the viewer went from one reading to the other, in milliseconds from the first span's start.
// Being undecided and then going back to the same reading isn't a flip.
pub fn flip_times(spans: [Span]) -> List<Int> {
  claim result == range_list(0, spans.size)
    .filter(at => is_flip(spans, at))
    .map(at => each_ms(spans[..at]).size)

  var times = List<Int>(), start = 0
  var last: Reading? = none
  for done, span in spans {
    invariant start == each_ms(spans[..done]).size and last == last_reading(spans[..done])
    invariant times
      == range_list(0, done).filter(at => is_flip(spans, at)).map(at => each_ms(spans[..at]).size)

    if span.seen is some(reading) {
      if last == reading.other() { times.push(start) }
      last = reading
    }

    start += span.ms
  }

  times
}

spec fn is_flip(spans: [Span], at: Int) -> Bool {
  spans[at].seen is some(to) and last_reading(spans[..at]) is some(from) and from != to
}

spec fn last_reading(spans: [Span]) -> Reading? { spans.filter_map(span => span.seen).last() }
