import test_tabs { BrowserTab, css, role, wait }
import ./browsing { caption, delete_run, open, open_after, switch_of }
import ./samples { always_amber, balanced_at, strong, swaying }

with test_tabs

fn with_two_runs() -> BrowserTab {
  open_after([(:tent, balanced_at(-20)), (:cube, always_amber())], "/results")
}

test "the newest run is first and open, and a click opens another" {
  tab = with_two_runs()
  expect tab.texts(css(".finding")) == ["Cube, no balance point", "Tent, 20% toward amber"]
  expect tab.texts(css("h1")) == ["Amber stayed your favorite."]
  tab.click(css(".runs a", showing: "Tent"))
  expect tab.texts(css("h1")) == ["You favor blue. A hint of 20% evens it out."]
  expect tab.bounding_box(css("h1")).y > 0.0
  expect tab.texts(css(".stats dd")) == ["13", "34.5 s", "34.5 s", "11.0 s"]
  expect tab.texts(css("tbody tr"))[0] == "1 40% toward amber 6,000 1,500 500"
}

test "a run is deleted only once that's confirmed" {
  tab = with_two_runs()
  tab.click(css(".runs a", showing: "Tent"))
  tab.click("Delete run 1")
  tab.click("Cancel")
  expect tab.count(css(".finding")) == 2
  delete_run(tab, 1)
  expect tab.texts(css("h1")) == ["Amber stayed your favorite."]
  delete_run(tab, 2)
  tab.reload()
  expect tab.is_visible("No results yet")
}

test "deleting a run keeps those before it and after it" {
  tab = open_after(
    [(:tent, balanced_at(-20)), (:cube, always_amber()), (:star, balanced_at(30))],
    "/results",
  )
  delete_run(tab, 2)
  tab.reload()
  expect tab.texts(css(".finding")) == ["Star, 30% toward blue", "Tent, 20% toward amber"]
}

test "two tabs that finish together both keep their runs" {
  set_time_limit(120s)
  (first, second) = (open("/measure/cube"), open("/measure/star"))
  first.key_down("left")
  second.key_down("right")
  wait(82s)
  expect first.texts(css("h1")) == ["Amber stayed your favorite."]
  expect second.texts(css("h1")) == ["Blue stayed your favorite."]
  expect first.count(css(".finding")) == 2
}

test "a run that's switched off stays listed, and stays out of the gallery after a reload" {
  tab = open_after([(:cube, swaying(6000)), (:cube, strong()), (:cube, swaying(4100))], "/results")
  expect tab.count(role(:switch, "Count this run")) == 3
  tab.click(switch_of(3))
  tab.reload()
  expect [1, 2, 3].map(id => tab.is_checked(switch_of(id))) == [true, true, false]
  expect tab.texts(css("h1")) == ["The hints barely swayed you."]
  expect caption(tab, :cube) == "Balanced at 26% toward blue, from 2 runs"
  expect caption(tab, :tent) == "A guess from your cube: 26% toward blue"

  tab.click("Results")
  for id in [1, 2] { tab.click(switch_of(id)) }
  tab.click("Gallery")
  expect tab.count(css(".caption", text: "Not measured, so no hint")) == 6

  tab.click("Results")
  tab.click(switch_of(2))
  expect caption(tab, :cube) == "Balanced at 38% toward blue"
}

test "a sixth run is too old to count, until a later one is switched off or deleted" {
  set_time_limit(120s)
  tab = open_after(
    [(Solid.cube, strong())] + List.filled(5, (Solid.cube, swaying(6000))),
    "/gallery",
  )
  expect caption(tab, :cube) == "Balanced at 11% toward blue, from 5 runs"
  tab.click("Results")
  expect tab.texts(css(".counting"))
    == List<Text>.filled(5, "Count this run") + ["Count this run Too old to count"]
  id = each(2, 6)
  if each(true, false) { tab.click(switch_of(id)) } else { delete_run(tab, id) }

  expect not tab.is_visible("Too old to count")
  expect caption(tab, :cube) == "Balanced at 17% toward blue, from 5 runs"
}

test "a run that's switched off has no say in which solid lends, as another tab shows at once" {
  tab = open_after(
    [(:cube, balanced_at(10)), (:star, balanced_at(-30)), (:cube, balanced_at(10))],
    "/results",
  )
  gallery = open("/gallery")
  tab.click(switch_of(3))
  expect gallery.texts(css(".caption"))[..2]
    == ["Balanced at 10% toward blue", "A guess from your star: 30% toward amber"]
  tab.click(switch_of(1))
  expect gallery.texts(css(".caption"))[0] == "A guess from your star: 30% toward amber"
}

test "the oldest of 200 runs can be scrolled to and switched off" {
  set_time_limit(120s)
  tab = open_after(List.filled(200, (Solid.cube, balanced_at(20))), "/results")
  for _ in 0..3 {
    tab.scroll_by(css("html"), 0.0, 20_000.0)
    wait(100ms)
  }

  oldest = css("li:has(#run-1) .counting")
  expect tab.texts(oldest) == ["Count this run Too old to count"]
  tab.click(switch_of(1))
  expect tab.texts(oldest) == ["Count this run"] and not tab.is_checked(switch_of(1))
}

test "on an upright phone, “Too old to count” is level with the words beside it" {
  tab = open_after(List.filled(6, (Solid.cube, balanced_at(20))), "/results")
  tab.resize(390, 800)
  tab.scroll_by(css("html"), 0.0, 20_000.0)
  wait(100ms)
  label = tab.bounding_box(css("li:has(#run-1) .counting label"))
  note = tab.bounding_box(css("li:has(#run-1) .counting small"))
  expect (note.y + note.height / 2.0).is_near(label.y + label.height / 2.0, 1.0)
}
