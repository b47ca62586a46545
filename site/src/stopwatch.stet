// Turns the moments at which answers change into a run's time. A moment is in milliseconds.
import ./reading { Reading }
import ./run { RunUnderWay, has_gained, run_ms }

// If the page hasn't run for longer than this, the device was asleep and nobody was looking.
pub const longest_gap = 3000

pub type Stopwatch {
  pub readonly run: RunUnderWay,
  pub readonly seen: Reading?,
  // The run holds all the time up to this moment. It's none while the run's clock is stopped.
  pub readonly counted_until: Size?,
  pub readonly is_picture_lost: Bool,
}
  // The clock never runs while there's nothing to see.
  claim not @is_picture_lost or @counted_until is none

pub fn Stopwatch.new() -> Stopwatch {
  claim result.run.elapsed() == 0 and result.seen is none and result.counted_until is none
  claim not result.is_picture_lost

  Stopwatch { run: RunUnderWay(), seen: none, counted_until: none, is_picture_lost: false }
}

pub fn Stopwatch.is_running(self) -> Bool { @counted_until is not none }

// The time since the last call. It's none if the clock is stopped, went backward or slept.
spec fn uncounted(watch: Stopwatch, now: Int) -> Int? {
  last = try watch.counted_until
  if last <= now <= last + 3000 { now - last } else { none }
}

// Whether that time has gone to the answer that was held during it, which is the earlier one.
// If there's no such time, the run hasn't changed at all.
spec fn has_caught_up(earlier: Stopwatch, later: Stopwatch, now: Int) -> Bool {
  match uncounted(earlier, now) {
    some(ms) => has_gained(earlier.run, later.run, earlier.seen, ms)
    none => identical(later.run, earlier.run)
  }
}

pub fn Stopwatch.tick(edit self, now: Size) {
  claim has_caught_up(old self, self, now)
  claim @seen == old @seen and @is_picture_lost == old @is_picture_lost

  // Each tick takes up exactly where the last one left off.
  claim if old @counted_until is some(last) and 0 <= now - last <= longest_gap {
    @counted_until == now and @run.elapsed() == min(old @run.elapsed() + now - last, run_ms)
  } else {
    identical(@run, old @run) and not @is_running()
  }

  gap = now - (@counted_until else return)
  if 0 <= gap <= longest_gap {
    @run.record(@seen, gap)
    @counted_until = now
  } else {
    @counted_until = none
  }
}

pub fn Stopwatch.answer(edit self, seen: Reading?, now: Size) {
  // The time before the change goes to the old answer.
  claim has_caught_up(old self, self, now)
  claim @seen == seen and @is_picture_lost == old @is_picture_lost

  // An answer neither ends a pause nor stops a clock that's keeping time.
  claim if uncounted(old self, now) is none {
    @counted_until is none
  } else {
    @counted_until == now
  }

  @tick(now)
  @seen = seen
}

// Begins the run, or ends a pause. A new answer can't do that, since letting go of one of two keys
// gives one too, and doesn't mean that the viewer is ready.
pub fn Stopwatch.start(edit self, now: Size) {
  // A pause counts toward nothing, and a clock that was already running loses no time.
  claim has_caught_up(old self, self, now)
  claim @seen == old @seen and @is_picture_lost == old @is_picture_lost
  claim if old @is_picture_lost { identical(self, old self) } else { @counted_until == now }

  @tick(now)
  if not @is_picture_lost { @counted_until = now }
}

pub fn Stopwatch.pause(edit self, now: Size) {
  claim has_caught_up(old self, self, now)
  claim @seen == old @seen and @is_picture_lost == old @is_picture_lost
  claim @counted_until is none

  @tick(now)
  @counted_until = none
}

pub fn Stopwatch.set_picture_lost(edit self, is_lost: Bool, now: Size) {
  // The time until the picture was lost still counts, and its return doesn't start the clock.
  claim has_caught_up(old self, self, now) and @seen == old @seen
  claim @is_picture_lost == is_lost and @counted_until is none

  @pause(now)
  @is_picture_lost = is_lost
}
