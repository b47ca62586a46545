// A run from left to right, with what the viewer saw above the hints that they were shown.
import ./chart { Level }
import ./reading { Hint, hinted_reading }
import ./ribbon { Ribbon }
import ./run { run_ms }
import ./trial { Trial, flip_times, spans_of, trial_ms }

// Positions are percentages of the chart, so that it can stretch without stretching its text.
fn across(ms: Int) -> F64 { 100.0 * F64(ms) / F64(run_ms) }

// The hints from `low` to `high` fill the chart, apart from a margin for their labels.
data Scale { low: Int, high: Int }

fn Scale.down(self, hint: Int) -> F64 { 85.0 - 70.0 * F64(hint - @low) / F64(@high - @low) }

// Bars start at 0, so that's always on the scale.
fn scale_for(trials: [Trial]) -> Scale {
  hints = trials.map(trial => Int(trial.hint))
  Scale { low: min(hints.min() else 0, 0), high: max(hints.max() else 0, 1) }
}

// How much of the chart's height a label takes, with its gap from the bar.
const label_height = 13.0

// A label is set just beyond the end of its bar, or beyond the balance line if that's in the way.
fn Scale.label_base(self, hint: Hint, balance: Hint?) -> F64 {
  end = @down(hint)
  line = @down(balance else return end)
  beyond = if hint < 0 { line - end } else { end - line }
  if 0.0 < beyond < label_height { line } else { end }
}

pub view Timeline(trials: [Trial], balance: Hint?) {
  live spans = spans_of(trials)
  live flips = flip_times(@spans)

  <div
    class="timeline"
    role="img"
    aria-label="A timeline with {@flips.size.with_noun("flip", "flips")}"
  >
    <svg class="chart" height="14">
      for time in @flips { <circle class="flip" cx="{across(time)}%" cy="5" r="2.5"/> }
    </svg>
    <Ribbon spans={@spans} whole_ms={run_ms}/>
    <Hints trials={trials} balance={balance}/>
    <div class="ticks">
      for ms in 0..=run_ms by 2 * trial_ms { <span>"{ms / 1000} s"</span> }
    </div>
  </div>
}

view Hints(trials: [Trial], balance: Hint?) {
  live scale = scale_for(trials)

  <svg class="chart hints" height="170">
    for i, trial in trials key i {
      top = @scale.down(max(trial.hint, 0))
      <rect
        class={hinted_reading(trial.hint).name}
        x="{across(i * trial_ms)}%"
        y="{top}%"
        width="{across(trial_ms)}%"
        height="{@scale.down(min(trial.hint, 0)) - top}%"
      />
    }
    <Level kind="axis" down={@scale.down(0)}/>
    if balance is some(hint) { <Level kind="balance" down={@scale.down(hint)}/> }
    for i, trial in trials key i {
      <text
        x="{across(i * trial_ms + trial_ms / 2)}%"
        y="{@scale.label_base(trial.hint, balance)}%"
        dy={if trial.hint < 0 { 16 } else { -7 }}
      >
        "{trial.hint.abs()}%"
      </text>
    }
  </svg>
}
