import test_tabs { BrowserTab, css, wait }
import ./browsing { answer_four_trials, caption, hold, open, open_after, open_with, run_at }
import ./pixels { shows_cube_with }
import ./samples { brief, me_and_jeff }

with test_tabs

test "a finished run is reported, and is still there after a reload" {
  set_time_limit(120s)
  tab = open("/measure/cube")
  answer_four_trials(tab)
  expect tab.address() == "/results?id=1"
  tab.reload()
  expect tab.texts(css("h1")) == ["You favor amber. A hint of 38% evens it out."]
  expect tab.has_text(css(".lead"), "38% toward blue") and tab.has_text(css(".lead"), "53 cm away")
  expect tab.texts(css(".stats dd")) == ["2", "24.0 s", "8.0 s", "48.0 s"]
  expect shows_cube_with(tab, css(".summary canvas"), 38)
}

test "one tap favors neither face, and the hints swing wider and wider" {
  set_time_limit(120s)
  tab = open("/measure/cube")
  hold(tab, "left", 500ms)
  wait(82s)
  expect tab.texts(css("h1")) == ["Neither face won."]
  expect tab.texts(css(".summary p.muted"))
    == ["Keep a key held down for as long as its face seems nearer. Taps aren’t enough."]
  expect tab.texts(css(".stats dd")) == ["0", "0.5 s", "0.0 s", "79.5 s"]
  expect tab.count(css(".plot circle")) == 1
  expect tab.texts(css("tbody tr > :nth-child(2)"))
    == [0, 25, -25, 50, -50, 75, -75, 100, -100, 100].map(hint => hint_text(hint))
}

test "a viewer who never flips gets no balance point" {
  set_time_limit(120s)
  tab = open("/measure/star")
  hold(tab, "right", 80500ms)
  expect tab.is_visible("Done. You can let go.")
  hold(tab, "left", 2s)
  expect tab.texts(css("h1")) == ["Blue stayed your favorite."]
  expect tab.texts(css(".stats dd")) == ["0", "0.0 s", "80.0 s", "0.0 s"]
  expect tab.texts(css(".summary figcaption")) == ["Star, no hint"]
  expect tab.texts(css(".summary p.muted")) == [
    "On the first screen, hold the amber key to see the other reading, and try to keep it as you "
      + "let go. The left key is for amber, and the right one for blue.",
  ]
}

test "a viewer whose first impression never returns gets no balance point" {
  set_time_limit(120s)
  tab = open("/measure/cube")
  hold(tab, "left", 8s)
  hold(tab, "right", 74s)
  expect tab.texts(css("h1")) == ["The hints didn’t settle it."]
  expect tab.texts(css(".finding")) == ["Cube, no balance point"]
}

test "a viewer whom the hints barely swayed gets a whole report, with no balance point" {
  set_time_limit(120s)

  // The second run tries a hint of 25 twice, and those trials share a dot.
  (ms, dots) = each((4100, 10), (4400, 9))
  tab = open("/measure/cube")
  run_at(tab, ms)
  expect tab.texts(css("h1")) == ["The hints barely swayed you."]
  expect tab.texts(css(".summary p")) == [
    "There’s no balance point, because your answers changed too little as the hints changed.",
    "Follow what you see without forcing a flip, and measure again.",
  ]
  expect tab.texts(css(".summary a")) == ["Measure again"]
  expect tab.texts(css(".summary figcaption")) == ["Cube, no hint"]
  expect shows_cube_with(tab, css(".summary canvas"), 0)
  expect tab.texts(css(".stats dd")) == ["19", "40.0 s", "40.0 s", "0.0 s"]
  expect tab.count(css(".plot circle")) == dots and tab.count(css("tbody tr")) == 10
  expect tab.count(css(".balance")) == 0 and tab.count(css(".plot polyline")) == 0
  expect not tab.screen().contains("your balance")
  expect tab.texts(css(".finding")) == ["Cube, no balance point"]
}

test "two seconds of answers give no balance point, but the run is kept and counts" {
  set_time_limit(240s)
  tab = open("/measure/cube")
  hold(tab, "left", 1100ms)
  wait(6900ms)
  hold(tab, "right", 1100ms)
  wait(73s)
  expect tab.texts(css("h1")) == ["There were too few answers."]
  expect tab.texts(css(".summary p")) == [
    "There’s no balance point, because you answered for less than 30 seconds.",
    "Keep answering, and measure again.",
  ]
  expect tab.texts(css(".summary a, .summary figcaption")) == ["Measure again", "Cube, no hint"]
  expect tab.texts(css(".stats dd")) == ["1", "1.1 s", "1.1 s", "77.8 s"]
  expect tab.count(css(".balance")) == 0 and tab.count(css(".plot polyline")) == 0
  expect tab.texts(css(".hints text")).join(" ") == "0% 25% 8% 30% 28% 26% 24% 22% 20% 20%"
  expect tab.texts(css("tbody tr"))[2] == "3 8% toward amber 0 0 8,000"
  expect tab.texts(css(".finding")) == ["Cube, no balance point"]
  expect caption(tab, :cube) == "No balance point found, so no hint"
  expect tab.count(css(".caption", text: "Not measured, so no hint")) == 5

  tab.visit("/measure/cube")
  run_at(tab, 6000)
  expect caption(tab, :cube) == "Balanced at 11% toward blue, from 2 runs"
}

test "a saved run needs 30 seconds of answers, to the millisecond" {
  (short_by, headline) =
    each((0, "You favor amber. A hint of 11% evens it out."), (1, "There were too few answers."))
  tab = open_after([(:cube, brief(short_by: short_by))], "/results")
  expect tab.texts(css("h1")) == [headline]
}

test "a link to someone else's run says that it isn't here" {
  expect open("/results?id=7").is_visible("That run isn’t in this browser")
}

test "another viewer's run says only whose it is, until they're chosen" {
  tab = open_with(me_and_jeff(), "/results")
  expect tab.texts(css(".finding")) == ["Cube, 11% toward amber"]
  expect caption(tab, :cube) == "Balanced at 11% toward amber"
  tab.visit("/results?id=1")
  expect tab.texts(css("main")) == ["That run belongs to Me Choose Me"]
  tab.click("Choose Me")
  expect tab.texts(css("h1")) == ["You favor amber. A hint of 11% evens it out."]
  expect tab.texts(css(".finding")) == ["Cube, 11% toward blue"]
    and tab.count(css(".together")) == 0
  expect caption(tab, :cube) == "Balanced at 11% toward blue"
}
