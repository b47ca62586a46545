// Turns the moments at which answers change into a run's time. A moment is in milliseconds.
import ./reading { Reading }
import ./run { Run, run_ms }

// If the page hasn't run for longer than this, the device was asleep and nobody was looking.
const longest_gap = 3000

pub type Stopwatch {
  pub readonly run: Run,
  pub readonly seen: Reading?,
  // The run holds all the time up to this moment. It's none while the run's clock is stopped.
  pub readonly counted_until: Size?,
}

pub fn Stopwatch.new() -> Stopwatch { Stopwatch { run: Run(), seen: none, counted_until: none } }

pub fn Stopwatch.is_running(self) -> Bool { @counted_until is not none }

pub fn Stopwatch.tick(edit self, now: Size) {
  // Each tick takes up exactly where the last one left off.
  claim if old @counted_until is some(last) and 0 <= now - last <= longest_gap {
    @counted_until == now and @run.elapsed() == min(old @run.elapsed() + now - last, run_ms)
  } else {
    identical(@run, old @run) and not @is_running()
  }

  gap = now - (@counted_until else return)
  if 0 <= gap <= longest_gap {
    @run.record(@seen, gap)
    @counted_until = now
  } else {
    @counted_until = none
  }
}

pub fn Stopwatch.answer(edit self, seen: Reading?, now: Size) {
  @tick(now)
  @seen = seen
}

// Begins the run, or ends a pause. A new answer can't do that, since letting go of one of two keys
// gives one too, and doesn't mean that the viewer is ready.
pub fn Stopwatch.start(edit self, now: Size) {
  @tick(now)
  @counted_until = now
}

pub fn Stopwatch.pause(edit self, now: Size) {
  @tick(now)
  @counted_until = none
}
