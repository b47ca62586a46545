// The viewers and their finished runs, as the screens read and change them.
import ./history { TenTrials }
import ./roster { Viewer }
import ./saving { save }
import ./solids { Solid }

pub live roster = saving.shown.roster

// The chosen viewer's runs. No screen is given anyone else's.
pub live chosen_runs = saving.shown.runs_of(@roster.chosen_id)

pub fn owner_of(run_id: Int) -> Viewer? {
  run = try saving.shown.runs.first_where(run => run.id == run_id)
  @roster.find(run.viewer_id)
}

pub fn add(viewer_id: Int, solid: Solid, trials: TenTrials) -> Int? {
  now = Clock.now()
  save(history => history.add(viewer_id, solid, now, trials))
}

pub fn remove(id: Int) { save(history => history.remove(id)) }

pub fn switch_run(id: Int, is_on: Bool) { save(history => history.switch_run(id, is_on)) }

pub fn choose_viewer(id: Int) { save(history => history.roster.choose(id)) }

pub fn add_viewer(name: Str) { save(history => history.roster.add(name)) }

pub fn rename_viewer(id: Int, name: Str) { save(history => history.roster.rename(id, name)) }

pub fn remove_viewer(id: Int) { save(history => history.remove_viewer(id)) }
