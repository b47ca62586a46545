import test_tabs { BrowserTab, css, role, wait }
import ./browsing { caption, delete_run, open, open_after, run_at }
import ./pixels { shows_cube_with }
import ./samples { always_amber, balanced_at, swaying }

with test_tabs

fn cube() -> Text { role(:img, "A wire cube") }

test "before any run, every solid is drawn with no hint" {
  tab = open("/gallery")
  expect tab.is_visible("Not balanced for you yet")
  expect tab.count(css(".caption", text: "Not measured, so no hint")) == 6
  expect shows_cube_with(tab, cube(), 0)
  tab.click("Measure the tent")
  expect tab.is_visible("Measure me on the tent")
}

test "each solid has its own combined balance, and only an untried one borrows" {
  tab = open_after(
    [
      (:cube, balanced_at(10)),
      (:tent, balanced_at(-25)),
      (:cube, balanced_at(40)),
      (:star, always_amber()),
    ],
    "/gallery",
  )
  expect tab.texts(css(".caption")) == [
    "Balanced at 25% toward blue, from 2 runs",
    "A guess from your cube: 25% toward blue",
    "Balanced at 25% toward amber",
    "A guess from your cube: 25% toward blue",
    "No balance point found, so no hint",
    "A guess from your cube: 25% toward blue",
  ]
  expect shows_cube_with(tab, cube(), 25)
}

test "a borrowed hint is drawn too, until the hints are switched off" {
  tab = open_after([(:tent, balanced_at(-25))], "/results")
  tab.click("See your gallery")
  expect shows_cube_with(tab, cube(), -25)
  tab.click("My hints")
  expect shows_cube_with(tab, cube(), 0)
}

test "with the hints switched off, the captions stay, and a close-up starts from no hint" {
  tab = open_after([(:cube, swaying(6000))], "/gallery")
  tab.click("My hints")
  expect tab.texts(css("h1")) == ["Without your hints"]
  expect tab.texts(css(".caption"))[0] == "Balanced at 11% toward blue"
  tab.click("Look closer at the cube")
  expect tab.is_visible("Cube, no hint") and tab.is_disabled("Reset")
  tab.type("Hint", "40")
  expect tab.is_visible("Cube, 40% toward blue")
  tab.click("Reset")
  expect tab.is_visible("Cube, no hint")
}

test "a run with no balance point doesn't make the gallery call itself balanced" {
  expect open_after([(:cube, always_amber())], "/gallery").is_visible("Not balanced for you yet")
}

fn expect_no_balance(tab: BrowserTab) {
  tab.click("Gallery")
  expect tab.texts(css(".caption"))
    == ["No balance point found, so no hint"] + List<Text>.filled(5, "Not measured, so no hint")
  expect tab.texts(css("h1")) == ["Not balanced for you yet"] and shows_cube_with(tab, cube(), 0)
}

test "a run in which the hints barely swayed the viewer balances no solid" {
  set_time_limit(120s)
  tab = open("/measure/cube")
  run_at(tab, 4100)
  expect_no_balance(tab)
}

test "a run with a little more sway does, though it names no favorite" {
  set_time_limit(120s)
  tab = open("/measure/cube")
  run_at(tab, 4600)
  expect tab.texts(css("h1")) == ["You have no clear favorite."]
  tab.click("See your gallery")
  expect tab.texts(css(".caption"))[0] == "Balanced at 11% toward blue"
}

test "a run that barely swayed can cost a solid its balance, and then another lends one" {
  set_time_limit(120s)
  tab = open_after([(:star, swaying(2000)), (:cube, swaying(4600))], "/gallery")
  expect caption(tab, :tent) == "A guess from your cube: 11% toward blue"
  tab.visit("/measure/cube")
  run_at(tab, 4100)
  tab.reload()
  expect caption(tab, :cube) == "No balance point found, so no hint"
  expect caption(tab, :star) == "Balanced at 11% toward amber"
  expect caption(tab, :tent) == "A guess from your star: 11% toward amber"
  expect shows_cube_with(tab, cube(), 0)
}

test "a clearer balance outweighs such a run, until it's deleted" {
  tab = open_after([(:cube, swaying(6000)), (:cube, swaying(4100))], "/gallery")
  expect tab.texts(css(".caption"))
    == ["Balanced at 11% toward blue, from 2 runs"]
      + List<Text>.filled(5, "A guess from your cube: 11% toward blue")
  tab.click("Results")
  delete_run(tab, 1)
  expect_no_balance(tab)
}

test "the solids spin, and come back to rest" {
  tab = open("/gallery")
  tab.click("Spin")
  wait(1s)
  expect not shows_cube_with(tab, cube(), 0)
  tab.click("Spin")
  expect shows_cube_with(tab, cube(), 0)
}
