import test_tabs { css, role }
import ./samples { always_amber, balanced_at }
import ./viewer { open, open_after, shows_cube_with }

with test_tabs

fn cube() -> Text { role(:img, "A wire cube") }

test "before any run, every solid is drawn with no hint" {
  tab = open("/gallery")
  expect tab.is_visible("Not balanced for you yet")
  expect tab.count(css(".caption", text: "Not measured, so no hint")) == 6
  expect shows_cube_with(tab, cube(), 0)
  tab.click("Measure the tent")
  expect tab.is_visible("Measure me on the tent")
}

test "each solid has its own latest balance, and only an untried one borrows" {
  tab = open_after(
    [
      (:cube, balanced_at(10)),
      (:cube, balanced_at(40)),
      (:tent, balanced_at(-25)),
      (:cube, always_amber()),
      (:star, always_amber()),
    ],
    "/gallery",
  )
  expect tab.texts(css(".caption")) == [
    "Balanced at 40% toward blue",
    "A guess from your tent: 25% toward amber",
    "Balanced at 25% toward amber",
    "A guess from your tent: 25% toward amber",
    "No balance point found, so no hint",
    "A guess from your tent: 25% toward amber",
  ]
  expect shows_cube_with(tab, cube(), 40)
}

test "a borrowed hint is drawn too, until the hints are switched off" {
  tab = open_after([(:tent, balanced_at(-25))], "/results")
  tab.click("See your gallery")
  expect shows_cube_with(tab, cube(), -25)
  tab.click("My hints")
  expect shows_cube_with(tab, cube(), 0)
}

test "a run with no balance point doesn't make the gallery call itself balanced" {
  expect open_after([(:cube, always_amber())], "/gallery").is_visible("Not balanced for you yet")
}
