import json
import test_tabs { css, open_blank_tab }
import ./samples { always_amber, balanced_at }
import ./sessions { Session }
import ./viewer { hold }

with test_tabs

test "a saved run that can't be read doesn't take the others with it" {
  set_time_limit(120s)
  var history = History {}
  _ = history.add(1, :cube, Clock.now(), balanced_at(20))
  _ = history.add(1, :star, Clock.now(), always_amber())
  text = json.encode(history).replace("star", "teapot")
  tab = open_blank_tab()
  tab.store(:local, "history", text)
  tab.visit("/results")
  expect tab.texts(css(".finding")) == ["Cube, 20% toward blue"]

  tab.visit("/measure/tent")
  tab.set_frame_rate(4)
  hold(tab, "left", 82s)
  tab.reload()
  expect tab.address() == "/results?id=3"
  expect tab.texts(css(".finding")) == ["Tent, no balance point", "Cube, 20% toward blue"]
  expect tab.stored_keys(:local).any(key => tab.stored(:local, key) == text)
}

test "whichever run is damaged, and however, just that one is left out" {
  set_time_limit(120s)
  damaged = each(0..3)
  (good, bad) = each(
    (`"solid":"`, `"solid":"x`),
    (`"ended":"`, `"ended":"x`),
    (`"id":`, `"name":`),
    (`"hint":20`, `"hint":101`),
    (`"seen":"blue"`, `"seen":"green"`),
    (`"ms":6000`, `"ms":5999`),
    (`"trials":[`, `"trials":[{"hint":0,"spans":[{"ms":8000}]},`),
  )
  var runs = List<Text>(), findings = List<Text>()
  for i, solid in [Solid.cube, :tent, :star] {
    text = json.encode(Session { id: i + 1, solid, ended: Clock.now(), trials: balanced_at(20) })
    runs.push(if i == damaged { text.replace(good, bad) } else { text })
    if i != damaged { findings.insert(0, "{solid.title}, 20% toward blue") }
  }

  tab = open_blank_tab()
  tab.store(:local, "history", `{"last_id":3,"sessions":[` + runs.join(",") + `]}`)
  tab.visit("/results")
  expect tab.texts(css(".finding")) == findings
}
