import ./samples { always_amber, balanced_at }

fn two_runs() -> History {
  var history = History { last_id: 6 }
  _ = history.add(:cube, Clock.now(), balanced_at(20))
  _ = history.add(:star, Clock.now(), always_amber())
  history
}

test "a history is read back as it was saved" {
  history = each(History {}, History { last_id: 4 }, two_runs())
  expect read_history(json.encode(history)) == history
}

test "if the last id is lost or too low, a new run still gets one of its own" {
  text = json.encode(two_runs())
    .replace(`"last_id":8`, each(`"last_id":7`, `"last_id":"?"`, `"other":8`))
  expect read_history(text) == two_runs()
}

test "text that isn't a history isn't taken for an empty one" {
  expect read_history(each("", "[]", `{"sessions":[`, `{"sessions":3}`)) is none
}
