// The finished runs, and whose they are. No verdict is saved, and each is worked out afresh from
// the answers.
import json { Json }
import ./reading { Hint }
import ./roster { Roster, first_viewer_id }
import ./run { trial_count }
import ./solids { Solid }
import ./trial { Trial }
import ./verdict { judge, keeps_balance_rule }

pub type TenTrials = List<Trial> where it.size == trial_count

pub data FinishedRun {
  key id: Int,
  solid: Solid,
  ended: Moment,
  trials: TenTrials,
  viewer_id: Int = first_viewer_id,
  is_switched_on: Bool = true,
}

pub FinishedRun is Json

pub fn FinishedRun.balance(self) -> Hint? {
  // The rule holds of what the screens are given, and not only of the verdict behind it.
  claim keeps_balance_rule(@trials, result)

  judge(@trials).balance()
}

// The oldest run is first.
pub data History { runs: List<FinishedRun> = [], last_id: Int = 0, roster: Roster = Roster() }

// The saved text has always called the runs "sessions".
pub History is Json { runs as "sessions" }

pub fn History.runs_of(self, viewer_id: Int) -> List<FinishedRun> {
  // All of theirs, and nobody else's.
  claim every run in result { run.viewer_id == viewer_id }
  claim every run in @runs { run.viewer_id != viewer_id or result.has(run) }

  @runs.filter(run => run.viewer_id == viewer_id)
}

// Returns the new run's id, or none if its viewer has been removed.
pub fn History.add(
  edit self,
  viewer_id: Int,
  solid: Solid,
  ended: Moment,
  trials: TenTrials,
) -> Int? {
  // The run goes to that viewer or to nobody, whoever is chosen.
  claim (result is not none) == @roster.has(viewer_id)
  claim if result is some(id) {
    @runs == old @runs + [FinishedRun { id, solid, ended, trials, viewer_id, is_switched_on: true }]
  } else {
    identical(self, old self)
  }

  // Ids only go up, so a link to a deleted run never opens another.
  claim if result is some(id) { id > old @last_id and @last_id == id }

  // Neither this nor any change below touches another viewer's runs.
  claim every other: Int { other == viewer_id or @runs_of(other) == old @runs_of(other) }
  claim identical(@roster, old @roster)

  if not @roster.has(viewer_id) { return none }
  @last_id += 1
  @runs.push(FinishedRun { id: @last_id, solid, ended, trials, viewer_id })
  @last_id
}

// Leaves this many ids unused, both for runs and for viewers.
pub fn History.skip_ids(edit self, count: Size) {
  @last_id += count
  @roster.skip_ids(count)
}

spec fn owns(history: History, viewer_id: Int, run_id: Int) -> Bool {
  any run in history.runs { run.id == run_id and run.viewer_id == viewer_id }
}

pub fn History.remove(edit self, id: Int) {
  // That run goes, and no other does. Its id stays used.
  claim @runs == (old @runs).filter(run => run.id != id)
  claim identical(self, History { ..old self, runs: @runs })
  claim every viewer_id: Int {
    owns(old self, viewer_id, id) or @runs_of(viewer_id) == old @runs_of(viewer_id)
  }

  @runs.retain(run => run.id != id)
  prove every viewer_id: Int {
    owns(old self, viewer_id, id) or @runs_of(viewer_id) == old @runs_of(viewer_id)
  } by {
    if not owns(old self, viewer_id, id) {
      removing_others_doesnt_show(old @runs, run => run.id != id, viewer_id)
    }
  }
}

pub fn History.switch_run(edit self, id: Int, is_on: Bool) {
  // That run's switch is set, and nothing else changes.
  claim @runs == (old @runs).map(run => if run.id == id {
    FinishedRun { ..run, is_switched_on: is_on }
  } else {
    run
  })

  claim identical(self, History { ..old self, runs: @runs })
  claim every viewer_id: Int {
    owns(old self, viewer_id, id) or @runs_of(viewer_id) == old @runs_of(viewer_id)
  }

  for edit run in @runs {
    if run.id == id { run.is_switched_on = is_on }
  }
}

pub fn History.remove_viewer(edit self, id: Int) {
  // Their runs go exactly when they do, and nobody else's do.
  claim @roster.has(id) == (old @roster.has(id) and old @roster.viewers.size == 1)
  claim if @roster.has(id) {
    @runs == old @runs
  } else {
    @runs == (old @runs).filter(run => run.viewer_id != id)
  }

  claim every other: Int { other == id or @runs_of(other) == old @runs_of(other) }
  claim @last_id == old @last_id

  @roster.remove(id)
  if not @roster.has(id) { @runs.retain(run => run.viewer_id != id) }
  prove every other: Int { other == id or @runs_of(other) == old @runs_of(other) } by {
    if other != id {
      removing_others_doesnt_show(old @runs, run => run.viewer_id != id, other)
    }
  }
}

proof fn removing_others_doesnt_show(
  runs: [FinishedRun],
  is_kept: fn(FinishedRun) -> Bool,
  viewer_id: Int,
) {
  require every run in runs { is_kept(run) or run.viewer_id != viewer_id }
  claim runs.filter(is_kept).filter(run => run.viewer_id == viewer_id)
    == runs.filter(run => run.viewer_id == viewer_id)

  if runs.size > 0 {
    removing_others_doesnt_show(runs[..runs.size - 1], is_kept, viewer_id)
  }
}
