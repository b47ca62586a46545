// Keeps the viewers and their finished runs in this browser.
import storage
import ./roster { Viewer }
import ./sessions { History, WholeRun, read_history }
import ./solids { Solid }

live saved = storage.slot("history", History {}, from_text: read_history)

pub live roster = @saved.value.roster

// The chosen viewer's runs. No screen is given anyone else's.
pub live chosen_runs = @saved.value.runs_of(@roster.chosen_id)

pub fn owner_of(run_id: Int) -> Viewer? {
  session = try @saved.value.sessions.first_where(session => session.id == run_id)
  @roster.find(session.viewer_id)
}

pub fn add(viewer_id: Int, solid: Solid, trials: WholeRun) -> Int? {
  now = Clock.now()
  @saved.change(history => history.add(viewer_id, solid, now, trials))
}

pub fn remove(id: Int) { @saved.change(history => history.remove(id)) }

pub fn switch_run(id: Int, is_on: Bool) { @saved.change(history => history.switch_run(id, is_on)) }

pub fn choose_viewer(id: Int) { @saved.change(history => history.roster.choose(id)) }

pub fn add_viewer(name: Str) { @saved.change(history => history.roster.add(name)) }

pub fn rename_viewer(id: Int, name: Str) {
  @saved.change(history => history.roster.rename(id, name))
}

pub fn remove_viewer(id: Int) { @saved.change(history => history.remove_viewer(id)) }
