import ./samples { always_amber, balanced_at, me_and_jeff, two_runs }
import ./saved_text { read_history }
import ./tuning { tunings_for }

test "a viewer's runs go with them, and one that finishes later goes to nobody" {
  var history = two_runs()
  history.remove_viewer(1)
  expect history == two_runs()
  history.roster.add("Jeff")
  expect history.add(1, :tent, Clock.now(), always_amber()) == 9
  expect history.add(2, :tent, Clock.now(), always_amber()) == 10
  expect history.runs_of(1).map(run => run.id) == [7, 8, 9]
  history.remove_viewer(1)
  history.roster.add("Me")
  expect history.add(1, :tent, Clock.now(), always_amber()) is none
  expect history.runs.map(run => run.id) == [10]
}

type Step =
  | join
  | choose
  | rename
  | leave
  | measure(Solid, i8)
  | switch_latest(Bool)
  | delete_latest

type Actor = Int where 1 <= it <= 4
type Steps = List<(Actor, Step)> where it.size <= 16

test "no viewer's step changes another's gallery, and each outlasts a reload" (steps: Steps) {
  set_time_limit(120s)
  var history = me_and_jeff()
  for number, (actor, step) in steps {
    others = history.roster.viewers.map(viewer => viewer.id).filter(id => id != actor)
    galleries = others.map(id => tunings_for(history.runs_of(id)))
    latest = history.runs_of(actor).last()?.id
    match step {
      :join => history.roster.add("Guest {number}")
      :choose => history.roster.choose(actor)
      :rename => history.roster.rename(actor, "Guest {number}")
      :leave => history.remove_viewer(actor)
      :measure(solid, lean) =>
        _ = history.add(actor, solid, Clock.now(), balanced_at(Int(lean) / 3))
      :switch_latest(is_on) => history.switch_run(latest else continue, is_on)
      :delete_latest => history.remove(latest else continue)
    }

    expect others.map(id => tunings_for(history.runs_of(id))) == galleries
    expect read_history(json.encode(history)) == history
  }
}
