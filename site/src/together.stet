// What a solid's counted runs show when they're judged as one.
import ./combining { trials_of }
import ./curve_chart { CurveChart }
import ./history { FinishedRun }
import ./solids { Solid }
import ./verdict { judge }
import ./wording

// `current` is the id of the run whose report is open.
pub view Together(solid: Solid, runs: [FinishedRun], current: Int) {
  live trials = trials_of(runs)
  live verdict = judge(@trials)
  live own_balances = runs.map(run => run.balance())

  <section class="together columns">
    <div class="words">
      <h2>"Your {runs.size} {solid.name} runs together"</h2>
      <p class="muted">
        "This is what your gallery uses."
        if not runs.any(run => run.id == current) { " The run above isn’t one of them." }
      </p>
      <h3>{wording.headline(@verdict)}</h3>
      <p>{wording.explanation(@verdict, solid)}</p>
      if wording.spread(@own_balances) is some(sentence) { <p>{sentence}</p> }
      if wording.found_none(@own_balances) is some(sentence) { <p>{sentence}</p> }
      if @verdict is not :balanced(_) {
        <p class="muted">"Switch off any spoiled run in the list below, or measure again."</p>
      }
    </div>
    <CurveChart trials={@trials} verdict={@verdict}/>
  </section>
}
