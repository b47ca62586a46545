import test_tabs { css }
import ./browsing { open_after, ribbon }
import ./samples { always_amber, balanced_at, strong, swaying }

with test_tabs

test "the strip has the answers in the order that they were given" {
  tab = open_after([(:cube, balanced_at(30))], "/results")
  pieces = ribbon(tab, inside: each(".timeline", ".runs"))
  expect pieces[..4] == ["amber 6.0", "blue 1.5", "undecided 0.5", "amber 1.5"]
  expect pieces.size == 18 and pieces[17] == "undecided 8.0"
}

test "there's a dot at the time of each flip" {
  tab = open_after([(:cube, balanced_at(30))], "/results")
  strip = tab.bounding_box(css(".timeline .ribbon"))
  seconds = tab.bounding_boxes(css(".flip"))
    .map(dot => (80.0 * (dot.x + dot.width / 2.0 - strip.x) / strip.width).round_to(1))
  expect seconds == [6.0, 8.0, 9.5, 16.0, 24.0, 32.0, 40.0, 48.0, 50.0, 56.0, 62.0, 64.0, 67.0]
}

test "the bars and the balance line are drawn to one scale" {
  tab = open_after([(:cube, balanced_at(30))], "/results")
  expect tab.texts(css(".hints text")).join(" ") == "10% 50% 20% 80% 20% 40% 20% 40% 30% 35%"

  // The hints run from -20 to 80 over 70% of the height, so 0 is 71% of the way down.
  expect tab.attribute(css(".hints .axis"), "y1") == "71%"
  expect tab.attribute(css(".hints .balance"), "y1") == "50%"
  for (bar, place) in [("rect.amber", "20% 71% 14%"), ("rect.blue:nth-of-type(4)", "30% 15% 56%")] {
    expect ["x", "y", "height"].filter_map(name => tab.attribute(css(bar), name)).join(" ") == place
  }
}

test "a run with no balance point has no balance line" {
  tab = open_after([(:cube, always_amber())], "/results")
  expect tab.count(css(".hints rect")) == 10 and tab.count(css(".balance")) == 0
}

test "the balance line crosses no bar's label" {
  tab = open_after(
    [(:cube, each(balanced_at(30), balanced_at(-30), strong(), swaying(4600)))],
    "/results",
  )
  line = tab.bounding_box(css(".hints .balance")).y
  labels = tab.bounding_boxes(css(".hints text"))
  expect labels.size == 10
  for label in labels {
    expect line < label.y - 1.0 or line > label.y + label.height + 1.0
  }
}
