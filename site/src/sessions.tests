import ./samples { always_amber, balanced_at }

fn two_runs() -> History {
  var history = History { last_id: 6 }
  _ = history.add(1, :cube, Clock.now(), balanced_at(20))
  _ = history.add(1, :star, Clock.now(), always_amber())
  history
}

test "a history is read back as it was saved" {
  history = each(History {}, History { last_id: 4 }, two_runs())
  expect read_history(json.encode(history)) == history
}

test "if the last id is lost or too low, a new run still gets one of its own" {
  text = json.encode(two_runs())
    .replace(`"last_id":8`, each(`"last_id":7`, `"last_id":"?"`, `"other":8`))
  expect read_history(text) == two_runs()
}

test "text that isn't a history isn't taken for an empty one" {
  expect read_history(each("", "[]", `{"sessions":[`, `{"sessions":3}`)) is none
}

test "a viewer's runs go with them, and one that finishes later goes to nobody" {
  var history = two_runs()
  history.remove_viewer(1)
  expect history == two_runs()
  history.roster.add("Jeff")
  expect history.add(1, :tent, Clock.now(), always_amber()) == 9
  expect history.add(2, :tent, Clock.now(), always_amber()) == 10
  expect history.runs_of(1).map(run => run.id) == [7, 8, 9]
  history.remove_viewer(1)
  history.roster.add("Me")
  expect history.add(1, :tent, Clock.now(), always_amber()) is none
  expect history.sessions.map(run => run.id) == [10]
}
