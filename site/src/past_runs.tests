import test_tabs { BrowserTab, css, wait }
import ./samples { always_amber, balanced_at }
import ./viewer { open, open_after }

with test_tabs

fn with_two_runs() -> BrowserTab {
  open_after([(:tent, balanced_at(-20)), (:cube, always_amber())], "/results")
}

test "the newest run is first and open, and a click opens another" {
  tab = with_two_runs()
  expect tab.texts(css(".finding")) == ["Cube, no balance point", "Tent, 20% toward amber"]
  expect tab.texts(css("h1")) == ["Amber stayed your favorite."]
  tab.click(css(".runs a", showing: "Tent"))
  expect tab.texts(css("h1")) == ["You favor blue. A hint of 20% evens it out."]
  expect tab.bounding_box(css("h1")).y > 0.0
  expect tab.texts(css(".stats dd")) == ["13", "34.5 s", "34.5 s", "11.0 s"]
  expect tab.texts(css("tbody tr"))[0] == "1 40% toward amber 6,000 1,500 500"
}

test "a run is deleted only once that's confirmed" {
  tab = with_two_runs()
  tab.click(css(".runs a", showing: "Tent"))
  tab.click("Delete run 1")
  tab.click("Cancel")
  expect tab.count(css(".finding")) == 2
  tab.click("Delete run 1")
  tab.click("Delete")
  expect tab.texts(css("h1")) == ["Amber stayed your favorite."]
  tab.click("Delete run 2")
  tab.click("Delete")
  tab.reload()
  expect tab.is_visible("No results yet")
}

test "deleting a run keeps those before it and after it" {
  tab = open_after(
    [(:tent, balanced_at(-20)), (:cube, always_amber()), (:star, balanced_at(30))],
    "/results",
  )
  tab.click("Delete run 2")
  tab.click("Delete")
  tab.reload()
  expect tab.texts(css(".finding")) == ["Star, 30% toward blue", "Tent, 20% toward amber"]
}

test "two tabs that finish together both keep their runs" {
  set_time_limit(120s)
  (first, second) = (open("/measure/cube"), open("/measure/star"))
  first.key_down("left")
  second.key_down("right")
  wait(82s)
  expect first.texts(css("h1")) == ["Amber stayed your favorite."]
  expect second.texts(css("h1")) == ["Blue stayed your favorite."]
  expect first.count(css(".finding")) == 2
}
