import json
import test_tabs { css, open_blank_tab }
import ./samples { always_amber, balanced_at }
import ./viewer { hold }

with test_tabs

test "a saved run that can't be read doesn't take the others with it" {
  set_time_limit(120s)
  var history = History {}
  _ = history.add(:cube, Clock.now(), balanced_at(20))
  _ = history.add(:star, Clock.now(), always_amber())
  text = json.encode(history).replace("star", "teapot")
  tab = open_blank_tab()
  tab.store(:local, "history", text)
  tab.visit("/results")
  expect tab.texts(css(".finding")) == ["Cube, 20% toward blue"]

  tab.visit("/measure/tent")
  tab.set_frame_rate(4)
  hold(tab, "left", 82s)
  tab.reload()
  expect tab.address() == "/results?id=3"
  expect tab.texts(css(".finding")) == ["Tent, no balance point", "Cube, 20% toward blue"]
  expect tab.stored_keys(:local).any(key => tab.stored(:local, key) == text)
}
