// Keeps the history in the browser's storage, and carries on when that's full or blocked.
//
// Stet's slot does all of this until a save fails. It then stops hearing other tabs, and won't
// change what they save. So a draft stands in for it until a save succeeds.
import storage
import ./history { History }
import ./saved_text { read_history }

const slot_name = "history"

// The slot's own notice would report only the first of several failed saves.
live slot = storage.slot(slot_name, History {}, from_text: read_history, shows_notice: false)

data Draft {
  // What storage held when this tab last looked.
  saved_text: Text?,
  // The history in that text, with the changes that this tab couldn't save.
  history: History,
  failure_count: Int,
}

// There's a draft exactly when the latest change wasn't saved.
var draft: Draft? = none

pub live shown = @draft?.history else @slot.value

// How many changes in a row couldn't be saved.
pub live failure_count = @draft?.failure_count else 0

live other_tabs =
  storage.watch(slot_name, on.outside_change: if @draft is not none { @draft = newest_draft() })

// What another tab has saved wins over what this one couldn't.
fn newest_draft() -> Draft {
  saved_text = Storage.get(:local, slot_name)
  if @draft is some(draft) and draft.saved_text == saved_text { return draft }
  Draft { saved_text, history: history_in(saved_text), failure_count: @failure_count }
}

fn history_in(text: Text?) -> History { read_history(text else "") else History {} }

// Makes a change and returns its result, whether or not it could be saved. A change that's refused,
// as for a name that's taken, alters nothing and isn't a failed save.
pub fn save<R: Owned, E>(change: pure fn(edit History) -> R fails E) -> R {
  if @draft is none {
    result = @slot.change(change)
    if not @slot.has_failed { return result }
  }

  newest = newest_draft()
  if save_with_unsaved(newest, change) is some(result) { return result }
  if save_without_unsaved(newest, change) is some(result) { return result }
  keep_unsaved(newest, change)
}

// There may be room by now, for the change and for those that came before it.
fn save_with_unsaved<R: Owned, E>(newest: Draft, change: pure fn(edit History) -> R fails E) -> R? {
  var history = copy newest.history
  result = change(edit history)
  if replace_saved(history) { some(result) } else { none }
}

// There may be room for the change alone, unless it depends on an unsaved one.
fn save_without_unsaved<R: Owned, E>(
  newest: Draft,
  change: pure fn(edit History) -> R fails E,
) -> R? {
  saved = history_in(newest.saved_text)
  var history = copy saved

  // A name that only an unsaved change had freed is refused here, with NameProblem.taken.
  result = change(edit history) catch _refusal { return none }

  // A change to an unsaved run or viewer does nothing here.
  if history != saved and replace_saved(history) { some(result) } else { none }
}

fn keep_unsaved<R: Owned, E>(take newest: Draft, change: pure fn(edit History) -> R fails E) -> R {
  // Other tabs don't know which ids this one has used, and will give out the next ones.
  newest.history.skip_ids(1 + Random.below(1_000_000))
  result = change(edit newest.history)
  newest.failure_count += 1
  @draft = newest
  result
}

// Returns false if that failed.
fn replace_saved(history: History) -> Bool {
  @slot.set(history)
  if @slot.has_failed { return false }
  @draft = none
  true
}
