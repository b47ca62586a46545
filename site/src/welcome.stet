// The first screen, where the viewer learns both readings and picks a solid.
import ./keys { Keys }
import ./layout { Layout }
import ./picture { Picture }
import ./reading { Reading }
import ./solids { Solid }

view Welcome(edit solid: Solid = :cube) at "/" in Layout {
  <title>"Which Face Is Nearer"</title>
  <div class="welcome">
    <div class="pitch">
      <h1>"Which face is nearer?"</h1>
      <p class="lead">
        <b class="amber">"Amber"</b> " or " <b class="blue">"blue"</b>
        "? The drawing doesn’t say. Keep looking and it will turn inside out, without a line changing."
      </p>
    </div>
    <Practice solid={@solid}/>
    <div class="invitation">
      <p class="muted">
        "You probably have a favorite. Spend 80 seconds holding the key for whichever face seems "
        "nearer, while the page slips in hints of real perspective and shading to find how much it takes to "
        "change your mind."
      </p>
      <SolidChoices chosen={edit @solid}/>
      <a class="button primary start" href="/measure/{@solid.name}">
        "Measure me on the {@solid.name}"
      </a>
    </div>
  </div>
}

// Holding a key here shows its reading, so that the viewer knows what to look for.
view Practice(solid: Solid) {
  var held: Reading? = none

  <div class="practice">
    <div class="layers">
      <Picture solid={solid} aria-label="A wire {solid.name}"/>
      for reading in Reading.all {
        <div class="reveal" class.shown={@held == reading}>
          <Picture solid={solid} opaque={reading} aria-label="With {reading.name} in front"/>
        </div>
      }
    </div>
    <Keys on.answer={@held = value}>
      view picture(reading) {
        <Picture solid={solid} opaque={reading} pixels={200} aria-hidden="true"/>
      }
    </Keys>
    <p class="muted">"Stuck on one? Hold either key to see it that way, then let go."</p>
  </div>
}

view SolidChoices(edit chosen: Solid) {
  <div class="choices" role="group" aria-label="Solid">
    for solid in Solid.all {
      <button
        class="plain"
        aria-label={solid.title}
        aria-pressed={@chosen == solid}
        on.click={@chosen = solid}
      >
        <Picture solid={solid} pixels={200} aria-hidden="true"/>
      </button>
    }
  </div>
}
