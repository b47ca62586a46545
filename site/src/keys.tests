import clock { FakeClock }
import test_tabs { role, wait }
import ./viewer { open, ribbon }

with test_tabs

// A laptop's steady clock may stand still while it sleeps, so that only the date moves on.
fn clock_that_sleeps_after(time: Duration) -> FakeClock {
  var fake = FakeClock()
  fake.jump_after(time, 10m)
  fake
}

test "a laptop that sleeps wakes up paused" with Clock = clock_that_sleeps_after(2s) {
  tab = open("/measure/cube")
  tab.key_down("left")
  wait(5s)
  expect ribbon(tab) == ["amber 2.0"] and tab.is_visible("Paused")
}

test "opening the browser's menu pauses the run" {
  tab = open("/measure/cube")
  tab.key_down("left")
  wait(2s)
  tab.right_click(role(:img, "A wire cube"))
  wait(3s)
  expect ribbon(tab) == ["amber 2.0"] and tab.is_visible("Paused")
}
