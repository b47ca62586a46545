// Keeps the viewers and their finished runs in this browser.
import storage
import ./history { History, TenTrials }
import ./roster { Viewer }
import ./saved_text { read_history }
import ./solids { Solid }

const slot_name = "history"

// The slot's own notice would report only the first of several failed saves.
live saved = storage.slot(slot_name, History {}, from_text: read_history, shows_notice: false)
pub live has_failed = @saved.has_failed
pub var failure_count = 0

// The history that was saved as the text `base`, with any changes that this tab couldn't save.
data Draft { base: Text?, history: History }

// After a failed save, the slot stops hearing other tabs, and won't change what they save. So a
// draft stands in for it until a save succeeds.
var draft: Draft? = none
live shown = @draft?.history else @saved.value

live other_tabs =
  storage.watch(slot_name, on.outside_change: if @draft is not none { @draft = newest_draft() })

fn history_in(text: Text?) -> History { read_history(text else "") else History {} }

// What another tab has saved wins over what this one couldn't.
fn newest_draft() -> Draft {
  base = Storage.get(:local, slot_name)
  if @draft is some(draft) and draft.base == base { return draft }
  Draft { base, history: history_in(base) }
}

// Saves a change, or else says that it couldn't, and keeps it in the draft.
fn save<R: Owned, E>(change: pure fn(edit History) -> R fails E) -> R fails E {
  if @draft is none {
    result = @saved.change(change)
    if not @saved.has_failed { return result }
  }

  var next = newest_draft()
  var with_unsaved = copy next.history
  result = change(edit with_unsaved)
  if replace_saved(with_unsaved) { return result }

  // There may be room for this change without the earlier ones, unless it depends on them.
  base = history_in(next.base)
  var alone = copy base
  _ = {
    result_alone = change(edit alone)
    if alone != base and replace_saved(alone) { return result_alone }
  } catch _ {}

  // Other tabs don't know which ids this one has used, and will give out the next ones.
  next.history.skip_ids(1 + Random.below(1_000_000))
  unsaved_result = change(edit next.history)
  @draft = next
  @failure_count += 1
  unsaved_result
}

// Returns false if that failed.
fn replace_saved(history: History) -> Bool {
  @saved.set(history)
  if not @saved.has_failed { @draft = none }
  not @saved.has_failed
}

pub live roster = @shown.roster

// The chosen viewer's runs. No screen is given anyone else's.
pub live chosen_runs = @shown.runs_of(@roster.chosen_id)

pub fn owner_of(run_id: Int) -> Viewer? {
  run = try @shown.runs.first_where(run => run.id == run_id)
  @roster.find(run.viewer_id)
}

pub fn add(viewer_id: Int, solid: Solid, trials: TenTrials) -> Int? {
  now = Clock.now()
  save(history => history.add(viewer_id, solid, now, trials))
}

pub fn remove(id: Int) { save(history => history.remove(id)) }

pub fn switch_run(id: Int, is_on: Bool) { save(history => history.switch_run(id, is_on)) }

pub fn choose_viewer(id: Int) { save(history => history.roster.choose(id)) }

pub fn add_viewer(name: Str) { save(history => history.roster.add(name)) }

pub fn rename_viewer(id: Int, name: Str) { save(history => history.roster.rename(id, name)) }

pub fn remove_viewer(id: Int) { save(history => history.remove_viewer(id)) }
