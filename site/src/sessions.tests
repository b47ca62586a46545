import ./samples { always_amber, balanced_at, before_viewers, me_and_jeff }
import ./tuning { tunings_for }

fn two_runs() -> History {
  var history = History { last_id: 6 }
  _ = history.add(1, :cube, Clock.now(), balanced_at(20))
  _ = history.add(1, :star, Clock.now(), always_amber())
  history
}

test "a history is read back as it was saved" {
  history = each(History {}, History { last_id: 4 }, two_runs(), me_and_jeff())
  expect read_history(json.encode(history)) == history
}

test "if the last id is lost or too low, a new run still gets one of its own" {
  text = json.encode(two_runs())
    .replace(`"last_id":8`, each(`"last_id":7`, `"last_id":"?"`, `"other":8`))
  expect read_history(text) == two_runs()
}

test "text that isn't a history isn't taken for an empty one" {
  expect read_history(each("", "[]", `{"sessions":[`, `{"sessions":3}`)) is none
}

test "a viewer's runs go with them, and one that finishes later goes to nobody" {
  var history = two_runs()
  history.remove_viewer(1)
  expect history == two_runs()
  history.roster.add("Jeff")
  expect history.add(1, :tent, Clock.now(), always_amber()) == 9
  expect history.add(2, :tent, Clock.now(), always_amber()) == 10
  expect history.runs_of(1).map(run => run.id) == [7, 8, 9]
  history.remove_viewer(1)
  history.roster.add("Me")
  expect history.add(1, :tent, Clock.now(), always_amber()) is none
  expect history.sessions.map(run => run.id) == [10]
}

test "damage to the viewers costs no run, and gives none to another viewer" {
  (good, bad, names, chosen_id) = each(
    (`"name":"Jeff"`, `"name":7`, "Me, Viewer 2", 2),
    (`"name":"Jeff"`, `"name":"ME"`, "Me, Viewer 2", 2),
    (`{"id":1,"name":"Me"},`, "", "Me, Jeff", 2),
    (`"Me"},{"id":2,"name":"Jeff"}`, `"Viewer 2"}`, "Viewer 2, Viewer 3", 2),
    (`"chosen_id":2`, `"chosen_id":9`, "Me, Jeff", 1),
    (`"newest_id":2`, `"newest_id":1`, "Me, Jeff", 2),
    (`"roster"`, `"rooster"`, "Me, Viewer 2", 1),
  )
  text = json.encode(me_and_jeff())
  expect text.contains(good)
  history = read_history(text.replace(good, bad)) else panic("nothing was read")
  expect history.sessions == me_and_jeff().sessions
  expect history.roster.viewers.map(viewer => viewer.name).join(", ") == names
  expect history.roster.chosen_id == chosen_id and history.roster.newest_id == 2
}

test "a run that has lost its viewer's id is left out, and the viewers and switches are kept" {
  var history = me_and_jeff()
  history.switch_run(1, false)
  text = json.encode(history).replace(`"viewer_id":2,`, each(`"viewer_id":"?",`, `"other":2,`, ""))
  history.remove(2)
  expect read_history(text) == history
}

// Each way to remove one member or item from some JSON, down to this depth.
fn with_one_part_lost(node: json.Node, depth: Int) -> List<Text> {
  if depth == 0 { return [] }
  var parts = List<(Text, json.Node)>()
  if node.as_object() is some(members) {
    for member in members { parts.push((`"` + member.name + `":`, member.value)) }
  } else if node.as_list() is some(items) {
    for item in items { parts.push(("", item)) }
  }

  (open, close) = if node.as_list() is none { ("\{", "}") } else { ("[", "]") }
  whole = parts.map(((label, value)) => label + value.json())
  var texts = List<Text>()
  for i, (label, value) in parts {
    texts.push(open + (whole[..i] + whole[i + 1..]).join(",") + close)
    for inner in with_one_part_lost(value, depth - 1) {
      texts.push(open + (whole[..i] + [label + inner] + whole[i + 1..]).join(",") + close)
    }
  }

  texts
}

test "whichever two parts of the saved text are lost, no run goes to another viewer" {
  set_time_limit(120s)
  history = me_and_jeff()
  for once in with_one_part_lost(json.parse(json.encode(history)).root(), 3) {
    for text in [copy once] + with_one_part_lost(json.parse(once).root(), 3) {
      found = read_history(text) else continue
      for run in found.sessions { expect history.sessions.has(run) }
    }
  }
}

test "what's left of a damaged history from before there were viewers goes to Me" {
  text = before_viewers.utf8_lossy().replace(`"hint":54`, `"hint":540`)
  history = read_history(text) else panic("nothing was read")
  expect history.roster == Roster() and history.runs_of(1).map(run => run.id) == [1]
}

type Step =
  | join
  | choose
  | rename
  | leave
  | measure(Solid, i8)
  | switch_latest(Bool)
  | delete_latest

type Actor = Int where 1 <= it <= 4
type Steps = List<(Actor, Step)> where it.size <= 16

test "no viewer's step changes another's gallery, and each outlasts a reload" (steps: Steps) {
  set_time_limit(120s)
  var history = me_and_jeff()
  for number, (actor, step) in steps {
    others = history.roster.viewers.map(viewer => viewer.id).filter(id => id != actor)
    galleries = others.map(id => tunings_for(history.runs_of(id)))
    latest = history.runs_of(actor).last()?.id
    match step {
      :join => history.roster.add("Guest {number}")
      :choose => history.roster.choose(actor)
      :rename => history.roster.rename(actor, "Guest {number}")
      :leave => history.remove_viewer(actor)
      :measure(solid, lean) =>
        _ = history.add(actor, solid, Clock.now(), balanced_at(Int(lean) / 3))
      :switch_latest(is_on) => history.switch_run(latest else continue, is_on)
      :delete_latest => history.remove(latest else continue)
    }

    expect others.map(id => tunings_for(history.runs_of(id))) == galleries
    expect read_history(json.encode(history)) == history
  }
}
