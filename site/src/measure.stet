// The screen on which a run takes place. It doesn't say what the hint is, which would sway the
// answer.
import browser
import ./keys { Keys }
import ./layout { Layout }
import ./picture { Picture }
import ./ribbon { Ribbon }
import ./run { run_ms, trial_count }
import ./solids { Solid }
import ./stopwatch { Stopwatch }
import ./trial { flip_times }

fn now() -> Size { Clock.monotonic_micros() / 1000 }

view Measure(solid: Solid) at "/measure/{solid}" in Layout {
  var watch = Stopwatch()
  live spans = @watch.run.all_spans()

  task keep_time {
    run while @watch.is_running()

    window.on_keydown(event => if event.key == "Escape" { @watch.pause(now()) })
    loop {
      _ = await Window.next_frame()
      @watch.tick(now())
    }
  }

  <title>"Measuring the {solid.name}"</title>
  <div class="measure" class.running={@watch.is_running()}>
    <div class="prompt" role="status">
      if @watch.is_running() {
        <p class="muted">"Switch keys when it flips. Let go if you can’t tell."</p>
      } else if @spans.is_empty() {
        <h1>"Hold the key for the face that seems nearer"</h1>
        <p class="muted">"That starts the clock. Don’t force a flip, just follow what you see."</p>
      } else {
        <h1>"Paused"</h1>
        <p class="muted">"The clock has stopped. Press either key to go on."</p>
      }
    </div>
    <div class="stage">
      <Picture solid={solid} hint={@watch.run.shown_hint()} aria-label="A wire {solid.name}"/>
    </div>
    <Keys on.answer={@watch.answer(value, now())} on.away={@watch.pause(now())}/>
    <div class="progress">
      <Ribbon spans={@spans} whole_ms={run_ms}/>
      <p class="muted count">
        "Trial {min(@watch.run.finished.size + 1, trial_count)} of {trial_count} · "
        {flip_times(@spans).size.with_noun("flip", "flips")}
      </p>
      <button class="ghost small" disabled={not @watch.is_running()} on.click={@watch.pause(now())}>
        "Pause"
      </button>
    </div>
  </div>
}
