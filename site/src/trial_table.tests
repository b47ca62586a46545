import test_tabs { css, wait }
import ./browsing { hold, open, open_after, ribbon }
import ./samples { swaying }

with test_tabs

test "the table accounts for a run to the millisecond" {
  set_time_limit(120s)
  tab = open("/measure/cube")
  hold(tab, "right", 5003ms)
  wait(41ms)
  hold(tab, "left", 3001ms)
  wait(74s)
  lines = tab.texts(css("tbody tr"))
  expect lines.size == 10
  expect lines[0] == "1 no hint 2,956 5,003 41"
  expect lines[1] == "2 25% toward amber 45 0 7,955"
  expect lines[9] == "10 100% toward amber 0 0 8,000"
}

test "a heading sorts the table one way, then the other, then not at all, and nothing else" {
  tab = open_after([(:cube, swaying(6000))], "/results")
  (words, strip) = (tab.texts(css("h1, .timeline")), ribbon(tab, inside: ".timeline"))
  for order in ["3 5 1 7 9 10 8 2 6 4", "4 6 2 8 10 9 1 7 5 3", "1 2 3 4 5 6 7 8 9 10"] {
    tab.click("Hint")
    expect tab.texts(css("tbody tr > :first-child")).join(" ") == order
    expect tab.texts(css("h1, .timeline")) == words and ribbon(tab, inside: ".timeline") == strip
  }
}
