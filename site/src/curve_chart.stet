// How much of the time the blue face was nearer at each setting, and the curve that fits that.
import ./chart { Level }
import ./curve { Curve }
import ./reading { Hint, full_strength }
import ./run { trial_count }
import ./trial { Tally, Trial, trial_ms }
import ./verdict { Verdict, tally_at }

// These two give percentages of the chart.
fn across(hint: Hint) -> F64 { 50.0 + 50.0 * F64(hint) / F64(full_strength) }
fn down(blue_share: F64) -> F64 { 100.0 - 100.0 * blue_share }

pub view CurveChart(trials: [Trial], verdict: Verdict) {
  <div class="plot" role="img" aria-label="How often blue was nearer at each hint">
    <div class="shares"><span>"All blue"</span><span>"Even"</span><span>"All amber"</span></div>
    <svg class="chart" height="330">
      for share in [0.0, 0.5, 1.0] key "{share}" { <Level kind="axis" down={down(share)}/> }
      <line class="axis" x1="50%" x2="50%" y1="0" y2="100%"/>
      if verdict is :balanced(found) { <Fit found={found}/> }
      for hint in Set.of(trials.map(trial => trial.hint)) {
        <Setting hint={hint} times={tally_at(trials, hint)} run_count={trials.size / trial_count}/>
      }
    </svg>
    <div class="hint-axis">
      <div class="ticks strengths">
        for hint in -full_strength..=full_strength by 50 { <span>"{hint.abs()}%"</span> }
      </div>
      <div class="ticks">
        <span>"Toward amber"</span><span>"No hint"</span><span>"Toward blue"</span>
      </div>
    </div>
  </div>
}

fn points(found: Curve) -> Text {
  var text = ""
  for hint in -full_strength..=full_strength {
    text.add("{across(hint)},{down(found.blue_share(hint)).to_fixed(2)} ")
  }

  text
}

view Fit(found: Curve) {
  <line class="balance" x1="{across(found.center)}%" x2="{across(found.center)}%" y1="0" y2="100%"/>
  <svg viewBox="0 0 100 100" preserveAspectRatio="none"><polyline points={points(found)}/></svg>
}

// A dot's area stands for its decided time per run, so that several runs' dots don't swamp the
// chart. A setting that has none has no share to plot.
view Setting(hint: Hint, times: Tally, run_count: Int) {
  decided = times.amber + times.blue

  if decided > 0 {
    <circle
      class={
        if times.blue > times.amber {
          "blue"
        } else if times.amber > times.blue {
          "amber"
        } else {
          "undecided"
        }
      }
      cx="{across(hint)}%"
      cy="{down(F64(times.blue) / F64(decided))}%"
      r={7.0 * (F64(decided) / F64(run_count * trial_ms)).sqrt()}
    />
  }
}
