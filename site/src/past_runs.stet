import icons { Icon }
import locale
import router
import widgets/dialog
import ./archive
import ./ribbon { Ribbon }
import ./run { run_ms }
import ./sessions { Session }
import ./trial { spans_of }
import ./wording { hint_text }

// Every saved run, newest first. `current` is the id of the one whose report is open.
pub view PastRuns(current: Int) {
  <ul class="runs" tabindex="-1">
    for session in archive.all.reversed() {
      <PastRun session={session} is_current={session.id == current}/>
    }
  </ul>
}

view PastRun(session: Session, is_current: Bool) {
  live finding = session.balance().map(hint_text) else "no balance point"

  action delete() {
    skip if running

    question = "Delete this run on the {session.solid.name}?"
    if not await dialog.confirm(question, accept: "Delete", is_destructive: true) { return }
    if is_current { router.replace("/results") }
    archive.remove(session.id)
  }

  <li>
    <a
      href="/results?id={session.id}"
      aria-current={if is_current { "true" }}
      on.click={Window.scroll("html", 0, 0)}
    >
      <div>
        <p class="finding">"{session.solid.title}, {@finding}"</p>
        <small class="muted">{locale.date_time(session.ended)}</small>
      </div>
      <Ribbon spans={spans_of(session.trials)} whole_ms={run_ms}/>
    </a>
    <button class="ghost icon" aria-label="Delete run {session.id}" on.click={delete()}>
      <Icon name={icons.trash_2}/>
    </button>
  </li>
}
