// Steps that the page tests share.
import json
import test_tabs { BrowserTab, css, open_blank_tab, role, wait }
import ./history { History, TenTrials }
import ./solids { Solid }

// Few frames make a test quick, and show that the timing doesn't depend on them.
const frames_per_second = 4

// With `saved`, the browser's storage has that text before the page loads.
pub fn open(address: Str, saved: Str? = none) -> BrowserTab {
  tab = open_blank_tab()
  if saved is some(text) { tab.store(:local, "history", text) }
  tab.visit(address)
  tab.set_frame_rate(frames_per_second)
  tab
}

pub fn open_with(history: History, address: Str) -> BrowserTab {
  open(address, saved: json.encode(history))
}

// Opens the page in a browser that has saved these runs, oldest first.
pub fn open_after(runs: [(Solid, TenTrials)], address: Str) -> BrowserTab {
  var history = History {}
  for (solid, trials) in runs { _ = history.add(1, solid, Clock.now(), trials) }
  open_with(history, address)
}

pub fn hold(tab: BrowserTab, key: Str, time: Duration) {
  tab.key_down(key)
  wait(time)
  tab.key_up(key)
}

// Takes a run through to its results. Each trial is amber and then blue. Amber lasts `ms` in the
// odd trials, and blue does in the even ones.
pub fn run_at(tab: BrowserTab, ms: Int) {
  for number in 1..=10 {
    amber = Duration.from_ms(if number % 2 == 1 { ms } else { 8000 - ms })
    hold(tab, "left", amber)
    hold(tab, "right", 8s - amber)
  }

  wait(2s)
}

// Holds amber through hints of 0 and 25, blue at 50, and amber at 20. The rest is undecided. That
// puts the balance halfway from 25 to 50, and the other trials tip it up to 38.
pub fn answer_four_trials(tab: BrowserTab) {
  hold(tab, "left", 16s)
  hold(tab, "right", 8s)
  hold(tab, "left", 8s)
  wait(50s)
}

// Goes to the gallery, and reads what it says of a solid.
pub fn caption(tab: BrowserTab, solid: Solid) -> Text {
  tab.click("Gallery")
  tab.texts(css(".caption"))[Int(solid)]
}

pub fn switch_of(run_id: Int) -> Text { css("li:has(#run-{run_id}) [role=switch]") }

// Each piece of a ribbon, with how many seconds its width stands for.
pub fn ribbon(tab: BrowserTab, inside: Str = ".progress") -> List<Text> {
  whole = tab.bounding_box(css("{inside} .ribbon")).width
  List.filled_by(tab.count(css("{inside} .ribbon span")), i => {
    piece = css("{inside} .ribbon span:nth-child({i + 1})")
    (answer, _) = (tab.attribute(piece, "class") else "").cut(' ')
    "{answer} {(80.0 * tab.bounding_box(piece).width / whole).to_fixed(1)}"
  })
}

pub fn delete_run(tab: BrowserTab, id: Int) {
  tab.click("Delete run {id}")
  tab.click("Delete")
}

pub fn open_picker(tab: BrowserTab) {
  if tab.count(css(".viewers")) == 0 { tab.click(css(".chosen")) }
}

pub fn add_viewer(tab: BrowserTab, name: Str) {
  open_picker(tab)
  tab.type("New viewer’s name", name)
  tab.click("Add viewer")
}

pub fn choose_viewer(tab: BrowserTab, name: Str) {
  open_picker(tab)
  tab.click(css(".name", text: name))
}

pub fn rename_viewer(tab: BrowserTab, from: Str, to: Str) {
  open_picker(tab)
  tab.click("Rename {from}")
  tab.type("New name for {from}", to)
  tab.press("enter")
}

pub fn remove_viewer(tab: BrowserTab, name: Str, answer: Str = "Remove") {
  open_picker(tab)
  tab.click("Remove {name}")
  tab.click(answer)
}

// What's down when a run is interrupted, and the answer that it gives.
pub table Held | answer: Str {
  key          | "amber"
  finger       | "amber"
  nothing      | "undecided"
}

// Interrupts a run two seconds in. A key or a finger that's down never comes up, since the page
// wouldn't have heard it.
pub fn expect_answer_to_end(held: Held, interruption: fn(BrowserTab)) {
  tab = open("/")
  tab.set_allowed(:dialogs, false)
  tab.click("Measure me on the cube")
  match held {
    :key => tab.key_down("left")
    :finger => tab.finger_down("Amber is nearer", 20.0, 20.0, finger: 2)
    :nothing => tab.press("left")
  }

  wait(2s)
  interruption(tab)
  wait(2s)
  expect tab.is_visible("Paused")
  tab.click(role(:img, "A wire cube"))
  hold(tab, "right", 1s)
  wait(500ms)
  tab.press("escape")
  expect ribbon(tab) == ["{held.answer} 2.0", "blue 1.0", "undecided 0.5"]
}
