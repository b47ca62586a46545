fn spans(watch: Stopwatch) -> List<Text> {
  watch.run.spans.map(span => "{span.seen?.name else "undecided"} {span.ms}")
}

// What the page does when a key goes down.
fn press(edit watch: Stopwatch, seen: Reading, now: Size) {
  watch.answer(seen, now)
  watch.start(now)
}

test "time starts with the first press, and is split at each change" {
  var watch = Stopwatch()
  watch.answer(none, 100)
  watch.tick(400)
  press(edit watch, :blue, 500)
  watch.tick(516)
  watch.answer(none, 521)
  press(edit watch, :amber, 522)
  watch.tick(532)
  expect spans(watch) == ["blue 21", "undecided 1", "amber 10"]
}

test "a pause is no part of a trial, and letting go doesn't end it" {
  var watch = Stopwatch()
  press(edit watch, :blue, 0)
  watch.pause(70)
  watch.answer(none, 100)
  watch.answer(:amber, 150)
  watch.pause(200)
  press(edit watch, :amber, 900)
  watch.tick(905)
  expect spans(watch) == ["blue 70", "amber 5"]
}

test "a device that sleeps with a key down wakes up paused" {
  var watch = Stopwatch()
  press(edit watch, :blue, 0)
  watch.tick(3000)
  watch.tick(6001)
  expect spans(watch) == ["blue 3000"] and not watch.is_running()
}

test "a clock that goes backward pauses the run, and counts nothing twice" {
  var watch = Stopwatch()
  press(edit watch, :blue, 100)
  watch.tick(200)
  watch.tick(199)
  watch.tick(300)
  expect spans(watch) == ["blue 100"] and not watch.is_running()
}

type Call = tick | answer(Reading?) | start | pause | set_picture_lost(Bool)
type Gap = Int where 0 <= it <= 3001

// Makes each call after its gap, and compares the run with a diary of every millisecond.
fn expect_to_match_diary(calls: [(Gap, Call)]) -> Stopwatch {
  var watch = Stopwatch(), now = 0
  var diary = List<Reading?>(), is_looking = false, has_picture = true
  var held: Reading? = none
  for (gap, call) in calls {
    now += gap
    if gap > 3000 { is_looking = false }
    if is_looking { diary.grow_by(min(gap, 80_000 - diary.size), held) }

    match call {
      :tick => watch.tick(now)
      :answer(seen) => watch.answer(seen, now)
      :start => watch.start(now)
      :pause => watch.pause(now)
      :set_picture_lost(is_lost) => watch.set_picture_lost(is_lost, now)
    }

    if call is :answer(seen) { held = seen }
    if call is :set_picture_lost(is_lost) { has_picture = not is_lost }
    if call is :start | :pause | :set_picture_lost(_) {
      is_looking = call is :start and has_picture
    }

    expect watch.is_running() == is_looking
  }

  var found = List<Reading?>()
  for span in watch.run.all_spans() { found.grow_by(span.ms, span.seen) }

  expect found == diary
  watch
}

test "any calls leave the run that a diary of every millisecond would" (calls: [(Gap, Call)]) {
  _ = expect_to_match_diary(calls)
}

test "a whole run of changes, pauses and sleeps matches the diary" {
  round: List<(Gap, Call)> = [
    (40, :answer(:amber)),
    (0, :start),
    (3000, :tick),
    (701, :answer(none)),
    (13, :start),
    (290, :pause),
    (2000, :answer(:blue)),
    (500, :start),
    (1, :tick),
    (3001, :answer(:amber)),
  ]
  expect expect_to_match_diary(List.filled(21, round).flatten()).run.is_over()
}
