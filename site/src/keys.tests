import test_tabs { BrowserTab, css, role, wait }
import ./browsing { hold, open, ribbon }
import ./wall_clock { WallClock }

with test_tabs

// A laptop's steady clock may stand still while it sleeps, so that only the date moves on.
data Laptop { sleeps_at: Moment }

Laptop is WallClock {
  fn now(self) -> Moment {
    awake = Clock.now()
    if awake < @sleeps_at { awake } else { awake + 10m }
  }
}

// The page finds out two seconds in, since a test's clock is a frame behind the page's.
fn sleepy_laptop() -> Laptop { Laptop { sleeps_at: Clock.now() + 1750ms } }

test "a laptop that sleeps wakes up paused" with WallClock = sleepy_laptop() {
  tab = open("/measure/cube")
  tab.key_down("left")
  wait(5s)
  expect ribbon(tab) == ["amber 2.0"] and tab.is_visible("Paused")
}

test "opening the browser's menu pauses the run" {
  tab = open("/measure/cube")
  tab.key_down("left")
  wait(2s)
  tab.right_click(role(:img, "A wire cube"))
  wait(3s)
  expect ribbon(tab) == ["amber 2.0"] and tab.is_visible("Paused")
}

type Interruption = menu | hidden_tab | lost_focus | command | refused_reload | lost_picture

fn interrupt(tab: BrowserTab, interruption: Interruption) {
  match interruption {
    :menu => tab.right_click(role(:img, "A wire cube"))
    :hidden_tab => {
      tab.hide()
      tab.show()
    }
    :lost_focus => tab.press_in("Pause", "tab")
    :command => tab.press("meta")
    // A test's tab always agrees to a reload, so this sends just the event that asks.
    :refused_reload => tab.fire_event(css("html"), "beforeunload")
    :lost_picture => {
      tab.fire_event(css("canvas"), "contextlost")
      tab.fire_event(css("canvas"), "contextrestored")
    }
  }
}

table Held | answer: Str {
  key      | "amber"
  finger   | "amber"
  nothing  | "undecided"
}

// Interrupts a run two seconds in. A key or a finger that's down never comes up, since the page
// wouldn't have heard it.
fn expect_answer_to_end(held: Held, interruption: fn(BrowserTab)) {
  tab = open("/")
  tab.set_allowed(:dialogs, false)
  tab.click("Measure me on the cube")
  match held {
    :key => tab.key_down("left")
    :finger => tab.finger_down("Amber is nearer", 20.0, 20.0, finger: 2)
    :nothing => tab.press("left")
  }

  wait(2s)
  interruption(tab)
  wait(2s)
  expect tab.is_visible("Paused")
  tab.click(role(:img, "A wire cube"))
  hold(tab, "right", 1s)
  wait(500ms)
  tab.press("escape")
  expect ribbon(tab) == ["{held.answer} 2.0", "blue 1.0", "undecided 0.5"]
}

test "whatever interrupts a run, no more time goes to the answer that was held" {
  set_time_limit(300s)
  interruption = each(Interruption.all)
  expect_answer_to_end(each(Held.all), tab => interrupt(tab, interruption))
}

test "nor does any after a sleep" with WallClock = sleepy_laptop() {
  set_time_limit(120s)
  expect_answer_to_end(each(Held.all), _ => {})
}

test "nor after refusing to follow any link, by mouse, touch or keyboard" {
  set_time_limit(300s)
  links = [css("a.home"), "Measure", "Results", "Gallery"]
  link = each(links)
  (held, way) = each((Held.finger, "mouse"), (:key, "touch"), (:nothing, "keyboard"))
  expect_answer_to_end(held, tab => {
    expect tab.count(role(:link)) == links.size
    match way {
      "mouse" => tab.click(link)
      "touch" => tab.tap(link)
      else => tab.press_in(link, "enter")
    }

    expect tab.browser_messages() == ["Leave this run? Only a finished one is kept."]
  })
}

test "nor after refusing to go back" {
  set_time_limit(120s)
  expect_answer_to_end(each(Held.all), tab => tab.back())
}

// A finger that's held down asks for the menu too.
test "an answer's button opens no menu, and so doesn't pause the run" {
  tab = open("/measure/cube")
  tab.key_down("left")
  tab.right_click("Amber is nearer")
  wait(1s)
  expect ribbon(tab) == ["amber 1.0"]
}
