fn spans(watch: Stopwatch) -> List<Text> {
  watch.run.spans.map(span => "{span.seen?.name else "undecided"} {span.ms}")
}

// What the page does when a key goes down.
fn press(edit watch: Stopwatch, seen: Reading, now: Size) {
  watch.answer(seen, now)
  watch.start(now)
}

test "time starts with the first press, and is split at each change" {
  var watch = Stopwatch()
  watch.answer(none, 100)
  watch.tick(400)
  press(edit watch, :blue, 500)
  watch.tick(516)
  watch.answer(none, 521)
  press(edit watch, :amber, 522)
  watch.tick(532)
  expect spans(watch) == ["blue 21", "undecided 1", "amber 10"]
}

test "a pause is no part of a trial, and letting go doesn't end it" {
  var watch = Stopwatch()
  press(edit watch, :blue, 0)
  watch.pause(70)
  watch.answer(none, 100)
  watch.answer(:amber, 150)
  watch.pause(200)
  press(edit watch, :amber, 900)
  watch.tick(905)
  expect spans(watch) == ["blue 70", "amber 5"]
}

test "a device that sleeps with a key down wakes up paused" {
  var watch = Stopwatch()
  press(edit watch, :blue, 0)
  watch.tick(3000)
  watch.tick(6001)
  expect spans(watch) == ["blue 3000"] and not watch.is_running()
}
