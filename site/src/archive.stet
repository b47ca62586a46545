// Keeps the finished runs in this browser.
import storage
import ./sessions { History, WholeRun, read_history }
import ./solids { Solid }

live saved = storage.slot("history", History {}, from_text: read_history)

pub live all = @saved.value.sessions

pub fn add(solid: Solid, trials: WholeRun) -> Int {
  now = Clock.now()
  @saved.change(history => history.add(solid, now, trials))
}

pub fn remove(id: Int) { @saved.change(history => history.remove(id)) }

pub fn switch_run(id: Int, is_on: Bool) { @saved.change(history => history.switch_run(id, is_on)) }
