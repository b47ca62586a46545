// A run is ten trials, one straight after another. This shares out the time among them, until the
// run is over and history.stet keeps it as a FinishedRun.
import ./reading { Hint, Reading }
import ./schedule { next_hint }
import ./trial { Span, SpanLength, Trial, each_ms, held_for, length, spans_of, trial_ms }

pub const trial_count = 10
pub const run_ms = trial_count * trial_ms
const glide_ms = 500

// `hint` and `spans` belong to the trial that's under way.
pub type RunUnderWay {
  pub readonly finished: List<Trial>,
  pub readonly hint: Hint,
  pub readonly spans: List<Span>,
}
  claim length(@spans) < trial_ms
  claim @finished.size * trial_ms + length(@spans) <= run_ms

pub fn RunUnderWay.new() -> RunUnderWay {
  claim result.elapsed() == 0 and result.hint == 0

  RunUnderWay { finished: [], hint: next_hint([]), spans: [] }
}

pub fn RunUnderWay.elapsed(self) -> Int {
  claim result == 8000 * @finished.size + each_ms(@spans).size

  @finished.size * trial_ms + length(@spans)
}

pub fn RunUnderWay.is_over(self) -> Bool {
  claim result == (@elapsed() == 80_000)

  @finished.size == trial_count
}

// The hint to draw. A jump would catch the eye and cause a flip by itself, so each trial glides
// from the last one's hint to its own.
pub fn RunUnderWay.shown_hint(self) -> Hint {
  // Outside that half second, the viewer is shown the hint that their time is recorded under.
  claim if @finished.is_empty() or @elapsed() % 8000 >= 500 { result == @hint }
  claim if @finished.last() is some(last) {
    min(last.hint, @hint) <= result <= max(last.hint, @hint)
  }

  previous = @finished.last() else return @hint
  previous.hint + (@hint - previous.hint) * min(length(@spans), glide_ms) / glide_ms
}

pub fn RunUnderWay.all_spans(self) -> List<Span> { spans_of(@finished) + @spans }

// The answer at each millisecond so far of the trial that has this index, counting from 0.
spec fn answers_in(run: RunUnderWay, index: Int) -> [Reading?] {
  if 0 <= index < run.finished.size { return each_ms(run.finished[index].spans) }
  if index == run.finished.size { each_ms(run.spans) } else { [] }
}

// The hint of each trial that has begun.
spec fn hint_of(run: RunUnderWay, index: Int) -> Hint? {
  if 0 <= index < run.finished.size { return run.finished[index].hint }
  if index == run.finished.size { run.hint } else { none }
}

// How much of the run's time from `from` until `to` lies in that trial's own eight seconds.
spec fn share_of(index: Int, from: Int, to: Int) -> Int {
  max(min(to, 8000 * (index + 1)) - max(from, 8000 * index), 0)
}

// Whether `later` is `earlier` with `ms` more of one answer. Each trial keeps its hint and the
// answers that it had, in order, and gains just the new milliseconds that passed during it.
pub spec fn has_gained(earlier: RunUnderWay, later: RunUnderWay, seen: Reading?, ms: Int) -> Bool {
  from = earlier.elapsed()
  later.elapsed() == min(from + ms, 80_000)
    and (every index in 0..10 {
      answers_in(later, index)
        == answers_in(earlier, index) + held_for(seen, share_of(index, from, from + ms))
    })
    and (every index in 0..=earlier.finished.size {
      hint_of(later, index) == hint_of(earlier, index)
    })
}

// Records that the answer has been `seen` for the last `ms` milliseconds. Whatever doesn't fit in
// this trial goes into the next.
pub fn RunUnderWay.record(edit self, seen: Reading?, ms: Size) {
  spec passed = min(ms, run_ms - old @elapsed())

  // All the time up to the run's end is counted, toward that answer and no other. It stays with
  // the trial and the hint at which it passed.
  claim @elapsed() == old @elapsed() + passed
  claim has_gained(old self, self, seen, ms)

  var left = min(ms, run_ms - @elapsed())
  while left > 0 {
    invariant has_gained(old self, self, seen, passed - left)

    part = min(left, trial_ms - length(@spans))
    @record_in_trial(seen, part)
    left -= part
  }
}

fn RunUnderWay.record_in_trial(edit self, seen: Reading?, ms: SpanLength) {
  proved require length(@spans) + ms <= trial_ms and @elapsed() + ms <= run_ms
  claim @elapsed() == old @elapsed() + ms
  claim has_gained(old self, self, seen, ms)

  spans = extended(@spans, seen, ms)
  if length(spans) < trial_ms {
    @spans = spans
  } else {
    // allow(slow-guard): this adds up one trial's spans, once in eight seconds.
    @finished.push(Trial { hint: @hint, spans })
    @spans = []
    @hint = next_hint(@finished)
  }
}

// An answer that hasn't changed lengthens the last span, so that there isn't one for every frame.
fn extended(spans: [Span], seen: Reading?, ms: SpanLength) -> List<Span> {
  proved require length(spans) + ms <= trial_ms
  claim length(result) == length(spans) + ms
  claim each_ms(result) == each_ms(spans) + held_for(seen, ms)

  if spans.last() is some(last) and last.seen == seen {
    spans[..spans.size - 1] + [Span { seen, ms: last.ms + ms }]
  } else {
    spans + [Span { seen, ms }]
  }
}
