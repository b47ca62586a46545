import test_tabs { css }
import ./browsing { open_after }
import ./samples { always_amber, balanced_at }

with test_tabs

test "each setting that has answers gets one dot, at blue's share of the decided time" {
  tab = open_after([(:cube, balanced_at(30))], "/results")
  dots = List.filled_by(tab.count(css(".plot circle")), i => {
    dot = css(".plot circle:nth-of-type({i + 1})")
    ["cx", "cy"].filter_map(name => tab.attribute(dot, name)).join(" ")
  })

  expect dots == ["55% 80%", "75% 20%", "40% 100%", "90% 0%", "60% 62.5%", "70% 37.5%", "65% 50%"]
}

test "the curve rises, and is even at the balance" {
  tab = open_after([(:cube, balanced_at(30))], "/results")
  expect tab.attribute(css(".plot .balance"), "x1") == "65%"
  line = tab.attribute(css(".plot polyline"), "points") else ""
  expect line.starts_with("0,100.00 ") and line.contains(" 65,50.00 ")
}

test "a run with no balance point has dots but no curve" {
  tab = open_after([(:cube, always_amber())], "/results")
  expect tab.count(css(".plot circle")) == 5 and tab.count(css(".plot polyline")) == 0
}

test "the hint axis has numbers, each under its own setting" {
  tab = open_after([(:cube, balanced_at(30))], "/results")
  expect tab.texts(css(".strengths span")) == ["100%", "50%", "0%", "50%", "100%"]
  chart = tab.bounding_box(css(".plot .chart"))
  places = tab.bounding_boxes(css(".strengths span"))
    .map(label => ((label.x - chart.x) / chart.width).round_to(2))
  expect places == [0.0, 0.25, 0.5, 0.75, 1.0]
}
