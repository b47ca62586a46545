// Every solid, drawn with the hint that balances it for this viewer.
import ./archive
import ./layout { Layout }
import ./picture { Picture }
import ./solids { Solid }
import ./tuning { Tuning, tuning_for }
import ./wording

view Gallery() at "/gallery" in Layout {
  var has_hints = true
  live tunings = Solid.all.map(solid => tuning_for(solid, archive.all))
  live is_personal = @tunings.any(tuned => tuned is :own(_))

  <title>"Your gallery"</title>
  <header>
    <div class="words">
      if @is_personal {
        <h1>
          if @has_hints { "Balanced for you" } else { "Without your hints" }
        </h1>
        <p class="muted">
          "A solid that you’ve measured leans against your favorite just enough to make both "
          "readings equally likely. Those that you haven’t tried borrow your latest balance."
        </p>
      } else {
        <h1>"Not balanced for you yet"</h1>
        <p class="muted">
          "These have no depth hints at all. Find your balance point on one, and they’ll be redrawn for you."
        </p>
      }
    </div>
    <div class="row">
      if @is_personal {
        <label><input type="checkbox" role="switch" checked={edit @has_hints}/>"My hints"</label>
      }
    </div>
  </header>
  <ul>
    for i, solid in Solid.all key i {
      <Exhibit solid={solid} tuned={@tunings[i]} has_hint={@has_hints}/>
    }
  </ul>
}

view Exhibit(solid: Solid, tuned: Tuning, has_hint: Bool) {
  <li class.own={tuned is :own(_)}>
    <Picture
      solid={solid}
      hint={if has_hint { tuned.hint() } else { 0 }}
      pixels={700}
      aria-label="A wire {solid.name}"
    />
    <h2>{solid.title}</h2>
    <a class="button ghost small" href="/?solid={solid.name}" aria-label="Measure the {solid.name}">
      "Measure"
    </a>
    <p class="caption muted">{wording.caption(tuned)}</p>
  </li>
}
