// A run is ten trials, one straight after another. This shares out the time among them.
import ./reading { Hint, Reading }
import ./schedule { next_hint }
import ./trial { Span, SpanLength, Trial, length, spans_of, trial_ms }

pub const trial_count = 10
pub const run_ms = trial_count * trial_ms
const glide_ms = 500

// `hint` and `spans` belong to the trial that's under way.
pub type Run {
  pub readonly finished: List<Trial>,
  pub readonly hint: Hint,
  pub readonly spans: List<Span>,
}
  claim length(@spans) < trial_ms
  claim @finished.size * trial_ms + length(@spans) <= run_ms

pub fn Run.new() -> Run { Run { finished: [], hint: next_hint([]), spans: [] } }

pub fn Run.elapsed(self) -> Int { @finished.size * trial_ms + length(@spans) }

pub fn Run.is_over(self) -> Bool { @finished.size == trial_count }

// The hint to draw. A jump would catch the eye and cause a flip by itself, so each trial glides
// from the last one's hint to its own.
pub fn Run.shown_hint(self) -> Hint {
  previous = @finished.last() else return @hint
  previous.hint + (@hint - previous.hint) * min(length(@spans), glide_ms) / glide_ms
}

pub fn Run.all_spans(self) -> List<Span> { spans_of(@finished) + @spans }

spec fn counted(run: Run, seen: Reading?) -> Int {
  run.finished.sum(done => counted_in(done.spans, seen)) + counted_in(run.spans, seen)
}

spec fn counted_in(spans: [Span], seen: Reading?) -> Int {
  spans.sum(span => if span.seen == seen { Int(span.ms) } else { 0 })
}

// Records that the answer has been `seen` for the last `ms` milliseconds. Whatever doesn't fit in
// this trial goes into the next.
pub fn Run.record(edit self, seen: Reading?, ms: Size) {
  spec passed = min(ms, run_ms - old @elapsed())

  // All the time up to the run's end is counted, toward that answer and no other.
  claim @elapsed() == old @elapsed() + passed
  claim every answer: Reading? {
    counted(self, answer) == counted(old self, answer) + (if answer == seen { passed } else { 0 })
  }

  var left = min(ms, run_ms - @elapsed())
  while left > 0 {
    invariant left >= 0 and @elapsed() + left == old @elapsed() + passed
    invariant every answer: Reading? {
      counted(self, answer)
        == counted(old self, answer) + (if answer == seen { passed - left } else { 0 })
    }

    part = min(left, trial_ms - length(@spans))
    @record_in_trial(seen, part)
    left -= part
  }
}

fn Run.record_in_trial(edit self, seen: Reading?, ms: SpanLength) {
  proved require length(@spans) + ms <= trial_ms and @elapsed() + ms <= run_ms
  claim @elapsed() == old @elapsed() + ms
  claim every answer: Reading? {
    counted(self, answer) == counted(old self, answer) + (if answer == seen { ms } else { 0 })
  }

  spans = extended(@spans, seen, ms)
  if length(spans) < trial_ms {
    @spans = spans
  } else {
    // allow(slow-guard): this adds up one trial's spans, once in eight seconds.
    @finished.push(Trial { hint: @hint, spans })
    @spans = []
    @hint = next_hint(@finished)
  }
}

// An answer that hasn't changed lengthens the last span, so that there isn't one for every frame.
fn extended(spans: [Span], seen: Reading?, ms: SpanLength) -> List<Span> {
  proved require length(spans) + ms <= trial_ms
  claim length(result) == length(spans) + ms
  claim every answer: Reading? {
    counted_in(result, answer) == counted_in(spans, answer) + (if answer == seen { ms } else { 0 })
  }

  if spans.last() is some(last) and last.seen == seen {
    spans[..spans.size - 1] + [Span { seen, ms: last.ms + ms }]
  } else {
    spans + [Span { seen, ms }]
  }
}
