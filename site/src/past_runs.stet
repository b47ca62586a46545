import icons { Icon }
import locale
import router
import widgets/dialog
import ./archive
import ./combining { counted_runs }
import ./history { FinishedRun }
import ./ribbon { Ribbon }
import ./run { run_ms }
import ./solids { Solid }
import ./trial { spans_of }
import ./wording { hint_text }

// The chosen viewer's runs, newest first. `current` is the id of the one whose report is open.
pub view PastRuns(current: Int) {
  live counted_ids =
    Solid.all.flat_map(solid => counted_runs(solid, archive.chosen_runs).map(run => run.id))

  <ul class="runs" tabindex="-1">
    // Each row fits a curve, so only those near the window are drawn.
    for run in archive.chosen_runs.reversed() row_height 70 {
      <PastRun run={run} is_current={run.id == current} is_counted={@counted_ids.has(run.id)}/>
    }
  </ul>
}

view PastRun(run: FinishedRun, is_current: Bool, is_counted: Bool) {
  live finding = run.balance().map(hint_text) else "no balance point"

  action delete() {
    skip if running

    question = "Delete this run on the {run.solid.name}?"
    if not await dialog.confirm(question, accept: "Delete", is_destructive: true) { return }
    if is_current { router.replace("/results") }
    archive.remove(run.id)
  }

  <li>
    <a
      href="/results?id={run.id}"
      aria-current={if is_current { "true" }}
      on.click={Window.scroll("html", 0, 0)}
    >
      <div id="run-{run.id}">
        <p class="finding">"{run.solid.title}, {@finding}"</p>
        <small class="muted">{locale.date_time(run.ended)}</small>
      </div>
      <Ribbon spans={spans_of(run.trials)} whole_ms={run_ms}/>
    </a>
    <div class="counting">
      <label>
        <input
          type="checkbox"
          role="switch"
          aria-describedby="run-{run.id}"
          checked={run.is_switched_on}
          on.change={archive.switch_run(run.id, checked)}
        />
        "Count this run"
      </label>
      if run.is_switched_on and not is_counted {
        <small class="muted">"Too old to count"</small>
      }
    </div>
    <button class="ghost icon" aria-label="Delete run {run.id}" on.click={delete()}>
      <Icon name={icons.trash_2}/>
    </button>
  </li>
}
