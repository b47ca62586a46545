// What pauses a run, and what ends a pause. leaving.tests has the question about leaving.
import test_tabs { BrowserTab, css, role, wait }
import ./browsing { Held, expect_answer_to_end, hold, open, open_with, remove_viewer, ribbon }
import ./samples { me_and_jeff_with_a_star }
import ./wall_clock { WallClock }

with test_tabs

test "a pause lasts until a key is pressed afresh" {
  tab = open("/measure/cube")
  tab.key_down("left")
  wait(2s)
  tab.click("Pause")
  tab.key_repeat("left")
  wait(5s)
  tab.key_up("left")
  wait(5s)
  expect tab.is_visible("Paused")
  hold(tab, "right", 1s)
  expect not tab.is_visible("Paused")
  tab.press("escape")
  expect ribbon(tab) == ["amber 2.0", "blue 1.0"]
}

test "Escape pauses a run whatever is held with it, and does nothing before one" {
  tab = open("/measure/cube")
  key = each("escape", "shift+escape", "ctrl+escape", "alt+escape")
  tab.press(key)
  expect tab.is_visible("Hold the key for the face that seems nearer")
  tab.key_down("left")
  wait(1s)
  tab.press(key)
  expect tab.is_visible("Paused") and tab.attribute("Amber is nearer", "aria-pressed") == "true"
}

test "letting go of one of two keys doesn't end a pause" {
  tab = open("/measure/cube")
  tab.key_down("left")
  wait(2s)
  tab.key_down("right")
  wait(1s)
  tab.press("escape")
  tab.key_up("left")
  wait(2s)
  expect tab.is_visible("Paused") and ribbon(tab) == ["amber 2.0", "undecided 1.0"]
}

test "a fresh press ends a pause, even if the other key is still down" {
  tab = open("/measure/cube")
  tab.key_down("left")
  wait(2s)
  tab.press("escape")
  wait(2s)
  hold(tab, "right", 500ms)
  wait(1s)
  tab.press("escape")
  expect ribbon(tab) == ["amber 2.0", "undecided 0.5", "amber 1.0"]
}

test "leaving the tab pauses the run, and forgets the key that was down" {
  tab = open("/measure/cube")
  tab.key_down("left")
  wait(2s)
  tab.hide()
  wait(2s)
  tab.show()
  wait(1s)
  expect tab.is_visible("Paused")
  hold(tab, "right", 1s)
  tab.press("escape")
  expect ribbon(tab) == ["amber 2.0", "blue 1.0"]
}

// Tabbing past the page's last control takes the focus out of the window, which stays in sight.
fn blur_window(tab: BrowserTab) { tab.press_in("Pause", "tab") }

test "a window that loses the focus pauses the run, and forgets the key that was down" {
  tab = open("/measure/cube")
  tab.key_down("left")
  wait(2100ms)
  blur_window(tab)
  wait(2s)
  expect tab.is_visible("Paused") and tab.attribute("Amber is nearer", "aria-pressed") == "false"
  tab.click(role(:img, "A wire cube"))
  wait(1s)
  expect tab.is_visible("Paused")
  hold(tab, "right", 1s)
  tab.press("escape")
  expect ribbon(tab) == ["amber 2.1", "blue 1.0"]
}

test "moving the focus within the page doesn't pause the run" {
  tab = open("/measure/cube")
  tab.key_down("left")
  tab.press_in("Amber is nearer", "tab")
  wait(1s)
  tab.press("escape")
  expect ribbon(tab) == ["amber 1.0"]
}

// `hide` also takes the focus, which pauses the run by itself, so this sends the event alone.
test "a change of visibility pauses the run, even with no loss of focus" {
  tab = open("/measure/cube")
  tab.key_down("right")
  wait(1s)
  tab.fire_event(css("html"), "visibilitychange")
  wait(1s)
  expect tab.is_visible("Paused") and ribbon(tab) == ["blue 1.0"]
}

test "a run pauses while its picture is lost, and then waits for a fresh press" {
  set_time_limit(120s)
  tab = open("/measure/cube")
  cube = role(:img, "A wire cube")
  hold(tab, "left", 1s)
  tab.fire_event(cube, "contextlost")
  expect tab.is_visible("Paused")
  hold(tab, "right", 1s)
  tab.key_down("j")
  wait(1s)
  expect tab.is_visible("Paused")
  tab.fire_event(cube, "contextrestored")
  tab.key_repeat("j")
  wait(1s)
  tab.key_up("j")
  expect tab.is_visible("Paused") and tab.texts(css(".count")) == ["Trial 1 of 10 · 0 flips"]
  hold(tab, "right", 81s)
  expect tab.texts(css("tbody tr"))[0] == "1 no hint 1,000 7,000 0"
}

test "a removed viewer is announced in place of a lost picture, and still once it's back" {
  tab = open_with(me_and_jeff_with_a_star(), "/measure/cube")
  hold(tab, "left", 1s)
  tab.fire_event(css("canvas"), "contextlost")
  expect tab.texts(css(".prompt > *"))
    == ["Paused", "The browser has lost the picture. It should be back in a moment."]
  remove_viewer(open("/results"), "Jeff")
  removed: List<Text> = ["This run won’t be kept", "Its viewer has been removed."]
  expect tab.texts(css(".prompt > *")) == removed
  tab.fire_event(css("canvas"), "contextrestored")
  expect tab.texts(css(".prompt > *")) == removed
  expect tab.texts(css(".whose")) == ["Jeff"] and tab.is_disabled("Pause")
}

test "a run doesn't begin while its picture is lost" {
  tab = open("/measure/cube")
  tab.fire_event(css("canvas"), "contextlost")
  hold(tab, "left", 1s)
  tab.click("Blue is nearer")
  expect tab.is_visible("Paused") and ribbon(tab) == []
  tab.fire_event(css("canvas"), "contextrestored")
  expect tab.is_visible("Hold the key for the face that seems nearer")
}

// A laptop's steady clock may stand still while it sleeps, so that only the date moves on.
data Laptop { sleeps_at: Moment }

Laptop is WallClock {
  fn now(self) -> Moment {
    awake = Clock.now()
    if awake < @sleeps_at { awake } else { awake + 10m }
  }
}

// The page finds out two seconds in, since a test's clock is a frame behind the page's.
fn sleepy_laptop() -> Laptop { Laptop { sleeps_at: Clock.now() + 1750ms } }

test "a laptop that sleeps wakes up paused" with WallClock = sleepy_laptop() {
  tab = open("/measure/cube")
  tab.key_down("left")
  wait(5s)
  expect ribbon(tab) == ["amber 2.0"] and tab.is_visible("Paused")
}

test "opening the browser's menu pauses the run" {
  tab = open("/measure/cube")
  tab.key_down("left")
  wait(2s)
  tab.right_click(role(:img, "A wire cube"))
  wait(3s)
  expect ribbon(tab) == ["amber 2.0"] and tab.is_visible("Paused")
}

type Interruption = menu | hidden_tab | lost_focus | command | refused_reload | lost_picture

fn interrupt(tab: BrowserTab, interruption: Interruption) {
  match interruption {
    :menu => tab.right_click(role(:img, "A wire cube"))
    :hidden_tab => {
      tab.hide()
      tab.show()
    }
    :lost_focus => tab.press_in("Pause", "tab")
    :command => tab.press("meta")
    // A test's tab always agrees to a reload, so this sends just the event that asks.
    :refused_reload => tab.fire_event(css("html"), "beforeunload")
    :lost_picture => {
      tab.fire_event(css("canvas"), "contextlost")
      tab.fire_event(css("canvas"), "contextrestored")
    }
  }
}

test "whatever interrupts a run, no more time goes to the answer that was held" {
  set_time_limit(300s)
  interruption = each(Interruption.all)
  expect_answer_to_end(each(Held.all), tab => interrupt(tab, interruption))
}

test "nor does any after a sleep" with WallClock = sleepy_laptop() {
  set_time_limit(120s)
  expect_answer_to_end(each(Held.all), _ => {})
}
