fn spans(watch: Stopwatch) -> List<Text> {
  watch.run.spans.map(span => "{span.seen?.name else "undecided"} {span.ms}")
}

test "time starts with the first reading, and is split at each change" {
  var watch = Stopwatch()
  watch.answer(none, 100)
  watch.tick(400)
  watch.answer(:blue, 500)
  watch.tick(516)
  watch.answer(none, 521)
  watch.answer(:amber, 522)
  watch.tick(532)
  expect spans(watch) == ["blue 21", "undecided 1", "amber 10"]
}

test "a pause is no part of a trial, and letting go doesn't end it" {
  var watch = Stopwatch()
  watch.answer(:blue, 0)
  watch.pause(70)
  watch.answer(none, 100)
  watch.pause(200)
  watch.answer(:amber, 900)
  watch.tick(905)
  expect spans(watch) == ["blue 70", "amber 5"]
}

test "a device that sleeps with a key down wakes up paused" {
  var watch = Stopwatch()
  watch.answer(:blue, 0)
  watch.tick(3000)
  watch.tick(6001)
  expect spans(watch) == ["blue 3000"] and not watch.is_running()
}
