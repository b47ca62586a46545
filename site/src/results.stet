// What one finished run showed.
import ./archive
import ./combining { counted_runs }
import ./curve_chart { CurveChart }
import ./history { FinishedRun }
import ./layout { Layout }
import ./past_runs { PastRuns }
import ./picture { Picture }
import ./solids { Solid }
import ./timeline { Timeline }
import ./together { Together }
import ./trial { Trial, flip_times, spans_of, tally }
import ./trial_table { TrialTable }
import ./verdict { Verdict, judge }
import ./wording { hint_text, seconds }

// With no id, this shows the chosen viewer's latest run.
view Results(id: Int? = none) at "/results" in Layout {
  <title>"Your results"</title>
  if archive.chosen_runs.last_where(run => id is none or id == run.id) is some(run) {
    <Report run={run}/>
  } else if id is some(run_id) and archive.owner_of(run_id) is some(owner) {
    <div class="empty">
      <h1>"That run belongs to {owner.name}"</h1>
      <button class="primary" on.click={archive.choose_viewer(owner.id)}>
        "Choose {owner.name}"
      </button>
    </div>
  } else {
    <div class="empty">
      <h1>
        if id is none { "No results yet" } else { "That run isn’t in this browser" }
      </h1>
      <p>"A run takes 80 seconds, and leaves a timeline of your flips here."</p>
      <a class="button primary" href="/">"Choose a solid"</a>
    </div>
  }
}

view Report(run: FinishedRun) {
  live verdict = judge(run.trials)
  live counted = counted_runs(run.solid, archive.chosen_runs)

  <article>
    <Summary solid={run.solid} verdict={@verdict}/>
    if @counted.size >= 2 {
      <Together solid={run.solid} runs={@counted} current={run.id}/>
    }
    <Totals trials={run.trials}/>
    <section>
      <h2>"Your timeline of flips"</h2>
      <p class="muted">
        "The strip is what you saw, with a dot at each flip. Under it is the hint that each trial had, in the color of the face that it brought forward."
        if @verdict is :balanced(_) { " The dashed line is your balance point." }
      </p>
      <Timeline trials={run.trials} balance={@verdict.balance()}/>
    </section>
    <Evidence trials={run.trials} verdict={@verdict}/>
    <section>
      <h2>"All your runs"</h2>
      <PastRuns current={run.id}/>
    </section>
  </article>
}

view Summary(solid: Solid, verdict: Verdict) {
  live hint = verdict.balance() else 0

  <div class="summary">
    <div class="words">
      <h1>{wording.headline(verdict)}</h1>
      <p class="lead">{wording.explanation(verdict, solid)}</p>
      <p class="muted">{wording.advice(verdict)}</p>
      <div class="row">
        if verdict is :balanced(_) {
          <a class="button primary" href="/gallery">"See your gallery"</a>
        }
        <a class="button" href="/?solid={solid.name}">"Measure again"</a>
      </div>
    </div>
    <figure>
      <Picture solid={solid} hint={@hint} pixels={800} aria-label="A wire {solid.name}"/>
      <figcaption class="muted">"{solid.title}, {hint_text(@hint)}"</figcaption>
    </figure>
  </div>
}

view Totals(trials: [Trial]) {
  live times = tally(trials)

  <dl class="stats">
    <div><dt>"Flips"</dt><dd>{flip_times(spans_of(trials)).size}</dd></div>
    <div><dt class="swatch amber">"Amber nearer"</dt><dd>{seconds(@times.amber)}</dd></div>
    <div><dt class="swatch blue">"Blue nearer"</dt><dd>{seconds(@times.blue)}</dd></div>
    <div><dt class="swatch undecided">"Undecided"</dt><dd>{seconds(@times.undecided)}</dd></div>
  </dl>
}

view Evidence(trials: [Trial], verdict: Verdict) {
  <div class="columns">
    <section>
      <h2>"How the hints swayed you"</h2>
      <p class="muted">
        "Each dot is one setting of the hint."
        if verdict is :balanced(_) { " The curve is even at your balance." }
      </p>
      <CurveChart trials={trials} verdict={verdict}/>
    </section>
    <section>
      <h2>"Every millisecond"</h2>
      <p class="muted">"Each trial has 8,000. With no key or both, they count as undecided."</p>
      <TrialTable trials={trials}/>
    </section>
  </div>
}
