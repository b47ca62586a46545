import clock { FakeClock }
import test_tabs { BrowserTab, role, wait }
import ./viewer { hold, open, ribbon }

with test_tabs

// A laptop's steady clock may stand still while it sleeps, so that only the date moves on.
fn clock_that_sleeps_after(time: Duration) -> FakeClock {
  var fake = FakeClock()
  fake.jump_after(time, 10m)
  fake
}

test "a laptop that sleeps wakes up paused" with Clock = clock_that_sleeps_after(2s) {
  tab = open("/measure/cube")
  tab.key_down("left")
  wait(5s)
  expect ribbon(tab) == ["amber 2.0"] and tab.is_visible("Paused")
}

test "opening the browser's menu pauses the run" {
  tab = open("/measure/cube")
  tab.key_down("left")
  wait(2s)
  tab.right_click(role(:img, "A wire cube"))
  wait(3s)
  expect ribbon(tab) == ["amber 2.0"] and tab.is_visible("Paused")
}

type Interruption = sleep | menu | hidden_tab | lost_focus | command

fn interrupt(tab: BrowserTab, interruption: Interruption) {
  match interruption {
    :sleep => {}  // The clock does this by itself.
    :menu => tab.right_click(role(:img, "A wire cube"))
    :hidden_tab => {
      tab.hide()
      tab.show()
    }
    :lost_focus => tab.press_in("Pause", "tab")
    :command => tab.press("meta")
  }
}

// The first key never comes up here, since the page wouldn't have heard it.
test "whatever interrupts a run, no more time goes to the answer that was held" {
  interruption = each(Interruption.all)
  answer = each("amber", "undecided")
  with Clock = clock_that_sleeps_after(if interruption == :sleep { 2s } else { 1h }) {
    tab = open("/measure/cube")
    if answer == "amber" { tab.key_down("left") } else { tab.press("left") }
    wait(2s)
    interrupt(tab, interruption)
    wait(2s)
    expect tab.is_visible("Paused")
    tab.click(role(:img, "A wire cube"))
    hold(tab, "right", 1s)
    wait(500ms)
    tab.press("escape")
    expect ribbon(tab) == ["{answer} 2.0", "blue 1.0", "undecided 0.5"]
  }
}

// A finger that's held down asks for the menu too.
test "an answer's button opens no menu, and so doesn't pause the run" {
  tab = open("/measure/cube")
  tab.key_down("left")
  tab.right_click("Amber is nearer")
  wait(1s)
  expect ribbon(tab) == ["amber 1.0"]
}
