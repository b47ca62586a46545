// Leaving a run before its results show.
import test_tabs { css, role, wait }
import ./browsing { Held, expect_answer_to_end, hold, open, ribbon }

with test_tabs

test "leaving partway asks first, and keeps nothing" {
  tab = open("/measure/cube")
  hold(tab, "left", 9s)
  tab.set_allowed(:dialogs, false)
  tab.click("Results")
  expect tab.browser_messages() == ["Leave this run? Only a finished one is kept."]
  expect tab.address() == "/measure/cube"
  tab.set_allowed(:dialogs, true)
  tab.click("Results")
  wait(80s)
  expect tab.is_visible("No results yet")
}

test "a viewer who chooses to stay finds the run paused" {
  set_time_limit(120s)
  tab = open("/measure/cube")
  tab.set_allowed(:dialogs, false)
  hold(tab, "left", 2s)
  wait(1s)
  tab.click("Results")
  wait(20s)
  expect tab.texts(css(".count")) == ["Trial 1 of 10 · 0 flips"] and tab.is_visible("Paused")
  hold(tab, "right", 79s)
  expect tab.texts(css("tbody tr"))[0] == "1 no hint 2,000 5,000 1,000"
}

test "a key that's let go while the viewer is asked about leaving doesn't stay held" {
  set_time_limit(120s)
  tab = open("/measure/cube")
  tab.set_allowed(:dialogs, false)
  tab.key_down("left")
  wait(2s)
  tab.click("Gallery")
  wait(2s)
  hold(tab, "right", 80s)
  expect tab.texts(css("tbody tr"))[0] == "1 no hint 2,000 6,000 0"
}

test "each question about leaving pauses the run again, and a key's repeat doesn't resume it" {
  tab = open("/measure/cube")
  tab.set_allowed(:dialogs, false)
  for key in ["left", "right"] {
    tab.key_down(key)
    wait(1100ms)
    tab.click("Gallery")
    tab.key_repeat(key)
    wait(1s)
  }

  expect tab.browser_messages().size == 2 and ribbon(tab) == ["amber 1.1", "blue 1.1"]
}

test "refusing to follow any link, by mouse, touch or keyboard, ends the answer that was held" {
  set_time_limit(300s)
  links = [css("a.home"), "Measure", "Results", "Gallery"]
  link = each(links)
  (held, way) = each((Held.finger, "mouse"), (:key, "touch"), (:nothing, "keyboard"))
  expect_answer_to_end(held, tab => {
    expect tab.count(role(:link)) == links.size
    match way {
      "mouse" => tab.click(link)
      "touch" => tab.tap(link)
      else => tab.press_in(link, "enter")
    }

    expect tab.browser_messages() == ["Leave this run? Only a finished one is kept."]
  })
}

test "refusing to go back ends it too" {
  set_time_limit(120s)
  expect_answer_to_end(each(Held.all), tab => tab.back())
}

test "a run that has just finished is left with no question, and is kept" {
  set_time_limit(120s)
  tab = open("/measure/cube")
  hold(tab, "left", 80s)
  tab.click("Results")
  expect tab.texts(css("h1")) == ["Amber stayed your favorite."] and tab.browser_messages() == []
}
