import test_tabs { BrowserTab, role, wait }
import ./viewer { hold, open, ribbon }
import ./wall_clock { WallClock }

with test_tabs

// A laptop's steady clock may stand still while it sleeps, so that only the date moves on.
data Laptop { sleeps_at: Moment }

Laptop is WallClock {
  fn now(self) -> Moment {
    awake = Clock.now()
    if awake < @sleeps_at { awake } else { awake + 10m }
  }
}

// The page finds out two seconds in, since a test's clock is a frame behind the page's.
fn sleepy_laptop() -> Laptop { Laptop { sleeps_at: Clock.now() + 1750ms } }

test "a laptop that sleeps wakes up paused" with WallClock = sleepy_laptop() {
  tab = open("/measure/cube")
  tab.key_down("left")
  wait(5s)
  expect ribbon(tab) == ["amber 2.0"] and tab.is_visible("Paused")
}

test "opening the browser's menu pauses the run" {
  tab = open("/measure/cube")
  tab.key_down("left")
  wait(2s)
  tab.right_click(role(:img, "A wire cube"))
  wait(3s)
  expect ribbon(tab) == ["amber 2.0"] and tab.is_visible("Paused")
}

type Interruption = menu | hidden_tab | lost_focus | command

fn interrupt(tab: BrowserTab, interruption: Interruption) {
  match interruption {
    :menu => tab.right_click(role(:img, "A wire cube"))
    :hidden_tab => {
      tab.hide()
      tab.show()
    }
    :lost_focus => tab.press_in("Pause", "tab")
    :command => tab.press("meta")
  }
}

// Interrupts a run two seconds in. A key that's down never comes up, since the page wouldn't have
// heard it.
fn expect_answer_to_end(answer: Str, interruption: fn(BrowserTab)) {
  tab = open("/measure/cube")
  if answer == "amber" { tab.key_down("left") } else { tab.press("left") }
  wait(2s)
  interruption(tab)
  wait(2s)
  expect tab.is_visible("Paused")
  tab.click(role(:img, "A wire cube"))
  hold(tab, "right", 1s)
  wait(500ms)
  tab.press("escape")
  expect ribbon(tab) == ["{answer} 2.0", "blue 1.0", "undecided 0.5"]
}

test "whatever interrupts a run, no more time goes to the answer that was held" {
  set_time_limit(120s)
  interruption = each(Interruption.all)
  expect_answer_to_end(each("amber", "undecided"), tab => interrupt(tab, interruption))
}

test "nor does any after a sleep" with WallClock = sleepy_laptop() {
  expect_answer_to_end(each("amber", "undecided"), _ => {})
}

// A finger that's held down asks for the menu too.
test "an answer's button opens no menu, and so doesn't pause the run" {
  tab = open("/measure/cube")
  tab.key_down("left")
  tab.right_click("Amber is nearer")
  wait(1s)
  expect ribbon(tab) == ["amber 1.0"]
}
