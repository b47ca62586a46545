// The screen on which a run takes place. It doesn't say what the hint is, which would sway the
// answer.
import browser
import icons { Icon }
import router
import ./archive
import ./keys { Keys }
import ./layout { Layout }
import ./picture { Picture }
import ./ribbon { Ribbon }
import ./roster { Viewer }
import ./run { run_ms, trial_count }
import ./solids { Solid }
import ./stopwatch { Stopwatch }
import ./trial { flip_times }

const leave_question = "Leave this run? Only a finished one is kept."

fn now() -> Size { Clock.monotonic_micros() / 1000 }

view Measure(solid: Solid) at "/measure/{solid}" in Layout {
  // The run stays with this viewer, whoever another tab chooses.
  var viewer = archive.roster.chosen()
  var is_discarded = false

  <title>"Measuring the {solid.name}"</title>
  if @is_discarded {
    <div class="empty" role="alert">
      <h1>"This run wasn’t kept"</h1>
      <p>"It belonged to {@viewer.name}, who has been removed."</p>
      <a class="button primary" href="/?solid={solid.name}">"Measure again"</a>
    </div>
  } else {
    <Measurement key={@viewer.id} solid={solid} viewer={@viewer} on.discard={@is_discarded = true}/>
  }
}

view Measurement(solid: Solid, viewer: Viewer, on.discard) {
  var watch = Stopwatch()
  live spans = @watch.run.all_spans()
  live is_over = @watch.run.is_over()
  live is_counting = @watch.is_running() and not @is_over
  live is_removed = not archive.roster.has(viewer.id)
  live leaving = router.hold_before_leaving(not @spans.is_empty() and not @is_over, leave_question)

  task keep_time {
    run while @is_counting

    loop {
      _ = await Window.next_frame()
      @watch.tick(now())
    }
  }

  task ask_before_leaving {
    run while @leaving.is_held

    // The pop-up stops the page but not the clock, so the keys have to pause the run first.
    await next_draw()
    if window.confirm(leave_question) { @leaving.go_on() } else { @leaving.cancel() }
  }

  task finish {
    run while @is_over

    added = archive.add(viewer.id, solid, @watch.run.finished)

    // The wait keeps a finger that's about to press a key from landing on the results.
    await sleep(1500ms)
    if added is some(id) and not @is_removed {
      router.replace("/results?id={id}")
    } else {
      await on.discard()
    }
  }

  <div class="measure" class.running={@is_counting}>
    <div class="prompt" role="status">
      if @is_over {
        <h1>"Done. You can let go."</h1>
      } else if @is_removed {
        <h1>"This run won’t be kept"</h1>
        <p class="muted">"Its viewer has been removed."</p>
      } else if @watch.is_picture_lost {
        <h1>"Paused"</h1>
        <p class="muted">"The browser has lost the picture. It should be back in a moment."</p>
      } else if @is_counting {
        <p class="muted">"Switch keys when it flips. Let go if you can’t tell."</p>
      } else if @spans.is_empty() {
        <h1>"Hold the key for the face that seems nearer"</h1>
        <p class="muted">"That starts the clock. Don’t force a flip, just follow what you see."</p>
      } else {
        <h1>"Paused"</h1>
        <p class="muted">"The clock has stopped. Press either key to go on."</p>
      }
    </div>
    <div class="stage">
      <Picture
        solid={solid}
        hint={@watch.run.shown_hint()}
        aria-label="A wire {solid.name}"
        on.picture_lost={@watch.set_picture_lost(value, now())}
      />
    </div>
    <Keys
      is_timed={@is_counting}
      is_interrupted={@leaving.is_held or @watch.is_picture_lost}
      on.answer={@watch.answer(value, now())}
      on.press={@watch.start(now())}
      on.pause={@watch.pause(now())}
    />
    <div class="progress">
      <Ribbon spans={@spans} whole_ms={run_ms}/>
      <p class="muted count">
        "Trial {min(@watch.run.finished.size + 1, trial_count)} of {trial_count} · "
        {flip_times(@spans).size.with_noun("flip", "flips")}
      </p>
      <p class="muted whose">
        <Icon name={icons.user}/>
        <span>{archive.roster.find(viewer.id)?.name else viewer.name}</span>
      </p>
      <button class="ghost small" disabled={not @is_counting} on.click={@watch.pause(now())}>
        "Pause"
      </button>
    </div>
  </div>
}
