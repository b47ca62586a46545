// Every solid, drawn with the hint that balances it for this viewer.
import ./archive
import ./close_up { CloseUp }
import ./layout { Layout }
import ./picture { Picture }
import ./reading { Hint }
import ./solids { Solid }
import ./tuning { Tuning, tunings_for }
import ./wording

const radians_per_second = 0.5

view Gallery() at "/gallery" in Layout {
  var has_hints = true
  var is_spinning = false
  var spin = 0.0
  live tunings = tunings_for(archive.chosen_runs)
  live is_personal = @tunings.any(tuned => tuned is :own(_, _))

  // A solid that stops goes back to the pose in which it was measured.
  task turn {
    restart on @is_spinning

    @spin = 0.0
    start = await Window.next_frame()
    while @is_spinning {
      now = await Window.next_frame()
      @spin = radians_per_second * (now - start) / 1000.0
    }
  }

  <title>"Your gallery"</title>
  <header>
    <div class="words">
      if @is_personal {
        <h1>
          if @has_hints { "Balanced for you" } else { "Without your hints" }
        </h1>
        <p class="muted">
          "Where you’ve found a balance, the solid has just enough of a hint to make both "
          "readings equally likely. Those with no counted runs borrow another’s balance."
        </p>
      } else {
        <h1>"Not balanced for you yet"</h1>
        <p class="muted">
          "These have no depth hints at all. Find your balance point on one, and they’ll be redrawn for you."
        </p>
      }
      <p class="muted">"Open one to try other hints by hand."</p>
    </div>
    <div class="row">
      if @is_personal {
        <label><input type="checkbox" role="switch" checked={edit @has_hints}/>"My hints"</label>
      }
      <label><input type="checkbox" role="switch" checked={edit @is_spinning}/>"Spin"</label>
    </div>
  </header>
  <ul>
    for i, solid in Solid.all key i {
      <Exhibit solid={solid} tuned={@tunings[i]} has_hint={@has_hints} spin={@spin}/>
    }
  </ul>
}

view Exhibit(solid: Solid, tuned: Tuning, has_hint: Bool, spin: F64) {
  var is_open = false
  live hint: Hint = if has_hint { tuned.hint() } else { 0 }

  <li class.own={tuned is :own(_, _)}>
    <button
      class="plain look"
      aria-label="Look closer at the {solid.name}"
      on.click={@is_open = true}
    >
      <Picture
        solid={solid}
        hint={@hint}
        spin={spin}
        pixels={700}
        aria-label="A wire {solid.name}"
      />
    </button>
    <h2>{solid.title}</h2>
    <a class="button ghost small" href="/?solid={solid.name}" aria-label="Measure the {solid.name}">
      "Measure"
    </a>
    <p class="caption muted">{wording.caption(tuned)}</p>
    if @is_open {
      <CloseUp solid={solid} first_hint={@hint} spin={spin} on.close={@is_open = false}/>
    }
  </li>
}
