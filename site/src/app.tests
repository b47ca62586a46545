import test_tabs { css }
import ./browsing { open, open_after, open_with }
import ./samples { always_amber, balanced_at, me_and_jeff }

with test_tabs

test "every screen fits a phone" {
  address = each("/", "/measure/dodecahedron", "/results", "/gallery")
  tab = open_after([(:star, always_amber()), (:dodecahedron, balanced_at(-50))], address)
  tab.resize(375, 667)
  expect not tab.overflows_horizontally(css("html"))
  if address == "/results" { expect tab.bounding_box(css("table")).width < 360.0 }
}

test "a run needs no scrolling, however the screen is held" {
  (width, height) = each((375, 667), (800, 370), (1280, 600))
  tab = open("/measure/cube")
  tab.resize(width, height)
  last = tab.bounding_box("Pause")
  expect last.y + last.height <= F64(height)
}

test "the widest name fits a phone, and doesn't make a run need scrolling" {
  set_time_limit(120s)
  address = each("/results?id=1", "/measure/cube")
  var history = me_and_jeff()
  history.roster.rename(1, "M".repeat(20))
  history.roster.rename(2, "W".repeat(20))
  tab = open_with(history, address)
  for (width, height) in [(340, 667), (667, 375)] {
    tab.resize(width, height)
    expect not tab.overflows_horizontally(css("html"))
    for box in tab.bounding_boxes(css("main button")) { expect box.y + box.height <= F64(height) }
  }
}

test "an address with no such solid leads back to the start" {
  tab = open("/measure/teapot")
  tab.click("Back to the cube")
  expect tab.is_visible("Which face is nearer?")
}

test "random use doesn't break the page" {
  set_time_limit(120s)
  tab = open_after([(:cube, balanced_at(20))], each("/", "/results", "/gallery"))
  expect tab.run_random_steps(40) succeeds
}
