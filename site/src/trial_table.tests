import test_tabs { css, wait }
import ./browsing { hold, open }

with test_tabs

test "the table accounts for a run to the millisecond" {
  set_time_limit(120s)
  tab = open("/measure/cube")
  hold(tab, "right", 5003ms)
  wait(41ms)
  hold(tab, "left", 3001ms)
  wait(74s)
  lines = tab.texts(css("tbody tr"))
  expect lines.size == 10
  expect lines[0] == "1 no hint 2,956 5,003 41"
  expect lines[1] == "2 25% toward amber 45 0 7,955"
  expect lines[9] == "10 100% toward amber 0 0 8,000"
}
