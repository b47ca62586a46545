// Reads a history from the browser's saved text, and keeps what it can of one that's damaged.
import json
import ./history { FinishedRun, History }
import ./roster { Roster, Viewer }

// What could be read from the text. These parts may not agree with each other yet.
data Parts {
  runs: List<FinishedRun>,
  last_id: Int,
  viewers: List<Viewer>,
  chosen_id: Int?,
  newest_id: Int,
}

pub fn read_history(text: Str) -> History? {
  // This stops short of the trials, which are most of the text, and are decoded below.
  outline = json.Options { max_depth: 3, keep_deeper_raw: true }
  document = json.parse_with(text, outline) catch _ { return none }
  saved = document.root()
  parts = if has_lost_an_owner(saved) {
    salvage(saved, needs_marks: true)
  } else {
    read_whole(text) catch json.Error(_) { salvage(saved, needs_marks: false) }
  }

  put_together(try parts)
}

// A run that names no viewer is read as the first one's. That's only right if the text is from
// before there were viewers, when it had no roster and no run named one.
fn has_lost_an_owner(saved: json.Node) -> Bool {
  var has_viewers = saved.get("roster") is not none, has_unmarked_run = false
  for item in saved.at("sessions").as_list() else return false {
    if names_its_viewer(item) { has_viewers = true } else { has_unmarked_run = true }
  }

  has_viewers and has_unmarked_run
}

fn names_its_viewer(run: json.Node) -> Bool { run.at("viewer_id").as_int() is not none }

fn read_whole(text: Str) -> Parts {
  History { runs, last_id, roster } = take json.decode_saved<History>(text)
  Parts {
    runs,
    last_id,
    viewers: roster.viewers,
    chosen_id: roster.chosen_id,
    newest_id: roster.newest_id,
  }
}

// Reads each run and viewer by itself, so that one that's damaged doesn't cost the others. With
// `needs_marks`, a run that names no viewer is a damaged one.
fn salvage(saved: json.Node, needs_marks: Bool) -> Parts? {
  var runs = List<FinishedRun>()
  for item in try saved.at("sessions").as_list() {
    if needs_marks and not names_its_viewer(item) { continue }
    if json.try_decode<FinishedRun>(item.json()) is some(run) { runs.push(run) }
  }

  var viewers = List<Viewer>()
  if saved.at("roster").at("viewers").as_list() is some(items) {
    for item in items {
      if json.try_decode<Viewer>(item.json()) is some(viewer) { viewers.push(viewer) }
    }
  }

  Parts {
    runs,
    last_id: saved.at("last_id").as_int() else 0,
    viewers,
    chosen_id: saved.at("roster").at("chosen_id").as_int(),
    newest_id: saved.at("roster").at("newest_id").as_int() else 0,
  }
}

fn put_together(take parts: Parts) -> History {
  // Even a roster that was read whole may lack a run's owner, or have a name twice.
  owner_ids = parts.runs.map(run => run.viewer_id)
  roster = Roster.rebuild(parts.viewers, owner_ids, parts.chosen_id, parts.newest_id)

  // If a new run were given a saved one's id, deleting either would delete both.
  var last_id = parts.last_id
  for run in parts.runs { last_id = max(last_id, run.id) }
  History { runs: take parts.runs, last_id, roster }
}
