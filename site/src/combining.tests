import ./history { TenTrials }
import ./samples { always_amber, answered, held, strong, swaying }

fn on_cube(runs: [TenTrials]) -> List<FinishedRun> {
  List.filled_by(runs.size, i => FinishedRun {
    id: i + 1,
    solid: :cube,
    ended: Clock.now(),
    trials: runs[i],
  })
}

fn balance_of(runs: [TenTrials]) -> Hint? { combined_balance(counted_runs(:cube, on_cube(runs))) }

test "the trials are judged together, which isn't an average of the runs' balances" {
  expect balance_of([]) is none and balance_of([swaying(4100)]) is none
  expect balance_of([swaying(6000)]) == 11 and balance_of([strong()]) == 38
  expect balance_of([swaying(6000), strong()]) == 26
  expect balance_of([swaying(6000), strong(), swaying(4100)]) == 21
}

test "runs that found no balance can find one together, unless they go against the hints" {
  (amber, blue) = (List.filled(10, held(0, amber: 8000)), List.filled(10, held(40, blue: 8000)))
  expect balance_of([amber]) is none and balance_of([blue]) is none
  expect balance_of([amber, blue]) == 20
  expect balance_of([always_amber(), answered(_ => 0)]) is none
}

test "the last five that were saved on a solid count, whatever the date was set to" {
  var runs = on_cube(List.filled(8, always_amber()))
  runs[0].ended += 1000h
  runs[5].solid = :star
  expect counted_runs(:cube, runs).map(run => run.id) == [3, 4, 5, 7, 8]
  expect counted_runs(:star, runs).map(run => run.id) == [6]
}
