import json
import test_tabs { BrowserTab, css, role, wait }
import ./browsing {
  add_viewer, answer_four_trials, delete_run, hold, open, open_after, open_picker, remove_viewer,
  rename_viewer,
}
import ./samples { balanced_at }
import ./solids { Solid }

with test_tabs

fn is_warned(tab: BrowserTab) -> Bool {
  tab.screen().contains("Your changes couldn't be saved on this device.")
}

// This goes by links, since loading the page again would start its storage afresh. Some tests make
// two runs, so it has even fewer frames than usual.
fn measure_by_links(tab: BrowserTab, solid: Solid) {
  tab.set_frame_rate(2)
  tab.click("Measure")
  tab.click(solid.title)
  tab.click("Measure me on the {solid.name}")
  hold(tab, "left", 82s)
}

fn with_three_runs() -> BrowserTab {
  open_after([10, 20, 30].map(hint => (Solid.cube, balanced_at(hint))), "/results")
}

test "a run is still reported if the browser can't save it" {
  set_time_limit(120s)
  tab = open("/measure/cube")
  tab.set_storage_full(true)
  answer_four_trials(tab)
  expect tab.texts(css("h1")) == ["You favor amber. A hint of 38% evens it out."]
}

test "each run that can't be saved is reported, even after the last notice was dismissed" {
  set_time_limit(120s)
  tab = with_three_runs()
  tab.set_storage_full(true)
  for _ in 0..2 {
    measure_by_links(tab, :cube)
    expect is_warned(tab)
    tab.click("Dismiss")
    expect not is_warned(tab)
  }

  expect tab.count(css(".finding")) == 5
  tab.reload()
  tab.click("Results")
  expect tab.texts(css(".finding")) == [30, 20, 10].map(hint => "Cube, {hint}% toward blue")
}

test "once another tab has made room, the next run is saved, and what it deleted stays deleted" {
  set_time_limit(120s)
  tab = with_three_runs()
  tab.set_storage_full(true)
  measure_by_links(tab, :star)
  tab.click("Dismiss")
  tab.set_storage_full(false)
  other = open("/results")
  for id in [1, 2] { delete_run(other, id) }

  measure_by_links(tab, :tent)
  expect not is_warned(tab)
  tab.reload()
  expect tab.texts(css(".finding")) == ["Tent, no balance point", "Cube, 30% toward blue"]
}

test "a name that couldn't be saved is taken, and is saved with a change that makes room" {
  tab = with_three_runs()
  tab.set_storage_full(true)
  rename_viewer(tab, "Me", "Margaret")
  expect is_warned(tab)
  tab.click("Dismiss")
  add_viewer(tab, "margaret")
  expect tab.texts(role(:alert)) == ["Another viewer already has that name."]
  tab.click("Close")

  // A test's full storage refuses even a smaller text. test/real_storage.mjs has a real one.
  tab.set_storage_full(false)
  delete_run(tab, 1)
  expect not is_warned(tab)
  tab.reload()
  expect tab.texts(css(".chosen, .finding"))
    == ["Margaret", "Cube, 30% toward blue", "Cube, 20% toward blue"]
}

test "a name that only an unsaved change has freed isn't refused" {
  tab = with_three_runs()
  tab.set_storage_full(true)
  rename_viewer(tab, "Me", "Margaret")
  tab.click("Dismiss")
  add_viewer(tab, "Me")
  expect is_warned(tab)
  open_picker(tab)
  expect tab.texts(css(".name")) == ["Margaret", "Me"] and saved_names(tab) == ["Me"]
}

// Every change is saved in the same way, and these two are the quickest to make.
type Step = add_viewer | remove_viewer | fill | make_room | reload
type Steps = List<(Bool, Step)> where it.size <= 12

fn saved_names(tab: BrowserTab) -> List<Text> {
  history = read_history(tab.stored(:local, "history") else return ["Me"])
  (history else panic("nothing was read")).roster.viewers.map(viewer => viewer.name)
}

test "in either of two tabs, a change is saved or reported, and undoes no other" (steps: Steps) {
  set_time_limit(240s)
  tabs = [open("/results"), open("/results")]
  var is_full = false, expected: List<(Text, Bool)> = [("Me", true)]

  // The hard cases follow a failed save, so each try begins with one.
  for number, (is_second, step) in [(false, Step.fill), (false, :add_viewer)] + steps {
    tab = tabs[if is_second { 1 } else { 0 }]
    var name: Text = "Guest {number}"
    match step {
      :add_viewer => add_viewer(tab, name)
      :remove_viewer => {
        open_picker(tab)
        name = tab.texts(css(".name"))[1..].last() else continue
        remove_viewer(tab, name)
      }
      :fill | :make_room => {
        is_full = step == :fill
        for each_tab in tabs { each_tab.set_storage_full(is_full) }
        continue
      }
      :reload => {
        tab.reload()
        continue
      }
    }

    // A change that was reported may be kept or dropped. Any other has to last.
    expected.retain(((other, _)) => other != name)
    if is_warned(tab) {
      expect is_full
      tab.click("Dismiss")
    } else {
      expected.push((name, step == :add_viewer))
    }

    names = saved_names(tab)
    for (other, is_kept) in expected { expect names.has(other) == is_kept }
  }
}

test "a tab that couldn't save shows what another saves, and its notice lasts until it can" {
  (tab, other) = (with_three_runs(), open("/results"))
  tab.set_storage_full(true)
  add_viewer(tab, "Jeff")
  tab.set_storage_full(false)
  delete_run(other, 2)
  expect tab.texts(css(".finding")) == ["Cube, 30% toward blue", "Cube, 10% toward blue"]
  wait(1m)
  expect is_warned(tab)
  add_viewer(tab, "Ann")
  expect not is_warned(tab) and saved_names(tab) == ["Me", "Ann"]
}

test "a viewer who couldn't be saved is saved with their next run, and so is any damaged text" {
  set_time_limit(120s)
  tab = open("/results")
  tab.set_storage_full(true)
  tab.store(:local, "history", "damaged")
  add_viewer(tab, "Jeff")
  tab.set_storage_full(false)
  measure_by_links(tab, :tent)
  tab.reload()
  expect tab.texts(css(".chosen, .finding")) == ["Jeff", "Tent, no balance point"]
  expect tab.stored_keys(:local).any(key => tab.stored(:local, key) == "damaged")
}

test "the run of a viewer who couldn't be saved doesn't go to one whom another tab adds" {
  set_time_limit(120s)
  (tab, other) = (open("/"), open("/results"))
  tab.set_storage_full(true)
  add_viewer(tab, "Jeff")
  tab.click("Measure me on the cube")
  tab.set_storage_full(false)
  add_viewer(other, "Ann")
  hold(tab, "left", 82s)
  expect tab.is_visible("This run wasn’t kept")
  expect other.texts(css(".chosen, h1")) == ["Ann", "No results yet"]
}

test "deleting a run that couldn't be saved spares one that another tab saved unheard" {
  set_time_limit(120s)
  tab = open("/")
  tab.set_storage_full(true)
  measure_by_links(tab, :star)
  tab.click("Dismiss")
  tab.set_storage_full(false)
  var history = History {}
  _ = history.add(1, :cube, Clock.now(), balanced_at(20))
  tab.store(:local, "history", json.encode(history), is_heard: false)
  tab.click(css(".runs button"))
  tab.click("Delete")
  tab.reload()
  expect tab.texts(css(".finding")) == ["Cube, 20% toward blue"]
}
