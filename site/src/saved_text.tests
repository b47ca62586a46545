import test_tabs { css, role }
import ./browsing { add_viewer, caption, choose_viewer, hold, open, open_picker, open_with }
import ./samples {
  always_amber, balanced_at, before_viewers, held, me_and_jeff, me_and_jeff_with_a_star, swaying,
  two_runs,
}
import ./solids { Solid }

test "a history is read back as it was saved" {
  history = each(History {}, History { last_id: 4 }, two_runs(), me_and_jeff())
  expect read_history(json.encode(history)) == history
}

test "the saved text keeps the names and the order that it has always had" {
  var history = History {}
  ended = Moment.checked_from_ms(0) else panic("that's a moment")
  _ = history.add(1, :cube, ended, List.filled(10, held(5, blue: 1000)))
  trial = `{"hint":5,"spans":[{"seen":"blue","ms":1000},{"ms":7000}]}`
  expect json.encode(history)
    == `{"sessions":[{"id":1,"solid":"cube","ended":"1970-01-01T00:00:00.000Z","trials":[`
      + List<Text>.filled(10, trial).join(",")
      + `],"viewer_id":1,"is_switched_on":true}],"last_id":1,`
      + `"roster":{"viewers":[{"id":1,"name":"Me"}],"chosen_id":1,"newest_id":1}}`
}

test "if the last id is lost or too low, a new run still gets one of its own" {
  text = json.encode(two_runs())
    .replace(`"last_id":8`, each(`"last_id":7`, `"last_id":"?"`, `"other":8`))
  expect read_history(text) == two_runs()
}

test "text that isn't a history isn't taken for an empty one" {
  expect read_history(each("", "[]", `{"sessions":[`, `{"sessions":3}`)) is none
}

test "damage to the viewers costs no run, and gives none to another viewer" {
  (good, bad, names, chosen_id) = each(
    (`"name":"Jeff"`, `"name":7`, "Me, Viewer 2", 2),
    (`"name":"Jeff"`, `"name":"ME"`, "Me, Viewer 2", 2),
    (`{"id":1,"name":"Me"},`, "", "Me, Jeff", 2),
    (`"Me"},{"id":2,"name":"Jeff"}`, `"Viewer 2"}`, "Viewer 2, Viewer 3", 2),
    (`"chosen_id":2`, `"chosen_id":9`, "Me, Jeff", 1),
    (`"newest_id":2`, `"newest_id":1`, "Me, Jeff", 2),
    (`"roster"`, `"rooster"`, "Me, Viewer 2", 1),
  )
  text = json.encode(me_and_jeff())
  expect text.contains(good)
  history = read_history(text.replace(good, bad)) else panic("nothing was read")
  expect history.runs == me_and_jeff().runs
  expect history.roster.viewers.map(viewer => viewer.name).join(", ") == names
  expect history.roster.chosen_id == chosen_id and history.roster.newest_id == 2
}

test "a run that has lost its viewer's id is left out, and the viewers and switches are kept" {
  var history = me_and_jeff()
  history.switch_run(1, false)
  text = json.encode(history).replace(`"viewer_id":2,`, each(`"viewer_id":"?",`, `"other":2,`, ""))
  history.remove(2)
  expect read_history(text) == history
}

// Each way to remove one member or item from some JSON, down to this depth.
fn with_one_part_lost(node: json.Node, depth: Int) -> List<Text> {
  if depth == 0 { return [] }
  var parts = List<(Text, json.Node)>()
  if node.as_object() is some(members) {
    for member in members { parts.push((`"` + member.name + `":`, member.value)) }
  } else if node.as_list() is some(items) {
    for item in items { parts.push(("", item)) }
  }

  (open, close) = if node.as_list() is none { ("\{", "}") } else { ("[", "]") }
  whole = parts.map(((label, value)) => label + value.json())
  var texts = List<Text>()
  for i, (label, value) in parts {
    texts.push(open + (whole[..i] + whole[i + 1..]).join(",") + close)
    for inner in with_one_part_lost(value, depth - 1) {
      texts.push(open + (whole[..i] + [label + inner] + whole[i + 1..]).join(",") + close)
    }
  }

  texts
}

test "whichever two parts of the saved text are lost, no run goes to another viewer" {
  set_time_limit(120s)
  history = me_and_jeff()
  for once in with_one_part_lost(json.parse(json.encode(history)).root(), 3) {
    for text in [copy once] + with_one_part_lost(json.parse(once).root(), 3) {
      found = read_history(text) else continue
      for run in found.runs { expect history.runs.has(run) }
    }
  }
}

test "what's left of a damaged history from before there were viewers goes to Me" {
  text = before_viewers.utf8_lossy().replace(`"hint":54`, `"hint":540`)
  history = read_history(text) else panic("nothing was read")
  expect history.roster == Roster() and history.runs_of(1).map(run => run.id) == [1]
}

test "a saved run that's incomplete isn't reported" with test_tabs {
  text = `{"sessions":[{"id":1,"solid":"cube","ended":"2027-01-01T00:00:00Z","trials":[]}]}`
  tab = open("/results", saved: text)
  expect tab.is_visible("No results yet")
}

test "a saved run that can't be read doesn't take the others with it" with test_tabs {
  set_time_limit(120s)
  var history = History {}
  _ = history.add(1, :cube, Clock.now(), balanced_at(20))
  _ = history.add(1, :star, Clock.now(), always_amber())
  text = json.encode(history).replace("star", "teapot")
  tab = open("/results", saved: text)
  expect tab.texts(css(".finding")) == ["Cube, 20% toward blue"]

  tab.visit("/measure/tent")
  hold(tab, "left", 82s)
  tab.reload()
  expect tab.address() == "/results?id=3"
  expect tab.texts(css(".finding")) == ["Tent, no balance point", "Cube, 20% toward blue"]
  expect tab.stored_keys(:local).any(key => tab.stored(:local, key) == text)
}

test "whichever run is damaged, and however, just that one is left out" with test_tabs {
  set_time_limit(120s)
  damaged = each(0..3)
  (good, bad) = each(
    (`"solid":"`, `"solid":"x`),
    (`"ended":"`, `"ended":"x`),
    (`"id":`, `"name":`),
    (`"hint":20`, `"hint":101`),
    (`"seen":"blue"`, `"seen":"green"`),
    (`"ms":6000`, `"ms":5999`),
    (`"trials":[`, `"trials":[{"hint":0,"spans":[{"ms":8000}]},`),
  )
  var runs = List<Text>(), findings = List<Text>()
  for i, solid in [Solid.cube, :tent, :star] {
    text =
      json.encode(FinishedRun { id: i + 1, solid, ended: Clock.now(), trials: balanced_at(20) })
    runs.push(if i == damaged { text.replace(good, bad) } else { text })
    if i != damaged { findings.insert(0, "{solid.title}, 20% toward blue") }
  }

  tab = open("/results", saved: `{"last_id":3,"sessions":[` + runs.join(",") + `]}`)
  expect tab.texts(css(".finding")) == findings
}

test "a run that has lost the mark of its viewer isn't counted as Me's" with test_tabs {
  var history = me_and_jeff()
  history.roster.choose(1)
  text = json.encode(history).replace(`"viewer_id":2,`, "")
  tab = open("/gallery", saved: text)
  expect caption(tab, :cube) == "Balanced at 11% toward blue"
  choose_viewer(tab, "Jeff")
  expect caption(tab, :cube) == "Not measured, so no hint"
  expect tab.stored_keys(:local).any(key => tab.stored(:local, key) == text)
}

test "a run with no switch is on, and a stretch with no answer is undecided" with test_tabs {
  var history = History {}
  _ = history.add(1, :cube, Clock.now(), swaying(6000))
  history.switch_run(1, false)
  expect caption(open_with(history, "/gallery"), :cube) == "Not measured, so no hint"

  text = json.encode(history).replace(`,"is_switched_on":false`, "")
  expect caption(open("/gallery", saved: text), :cube) == "Balanced at 11% toward blue"

  (before, after) = text.cut_text(`"seen":"amber",`)
  tab = open("/results", saved: before + (after else panic("no stretch was amber")))
  expect tab.texts(css("tbody tr"))[0] == "1 no hint 0 2,000 6,000"
  expect tab.texts(css(".stats dd"))[0] == "18"
  expect tab.texts(css("h1")) == ["You favor amber. A hint of 9% evens it out."]
}

test "text that's cut short shows nothing, and is copied at the next save" with test_tabs {
  whole = json.encode(me_and_jeff_with_a_star())
  text = whole.first_bytes(whole.size - 1)
  tab = open("/results", saved: text)
  expect tab.is_visible("No results yet") and tab.count(role(:alert)) == 0
  open_picker(tab)
  expect tab.texts(css(".name")) == ["Me"]
  add_viewer(tab, "Ann")
  tab.reload()
  open_picker(tab)
  expect tab.texts(css(".name")) == ["Me", "Ann"]
  expect tab.stored_keys(:local).any(key => tab.stored(:local, key) == text)
}

test "a viewer who loses their name and one run's mark keeps their other run" with test_tabs {
  text = json.encode(me_and_jeff_with_a_star()).replace(`"name":"Jeff"`, `"name":7`)
  (before, after) = text.cut_text(`"viewer_id":2,`)
  tab = open("/results", saved: before + (after else panic("no run was Jeff's")))
  expect tab.texts(css(".chosen, .finding")) == ["Viewer 2", "Star, 11% toward amber"]
  open_picker(tab)
  expect tab.texts(css(".name")) == ["Me", "Viewer 2"]
  choose_viewer(tab, "Me")
  expect tab.texts(css(".finding")) == ["Cube, 11% toward blue"]
}
