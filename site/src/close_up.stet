// One solid at full size, with its hint in the viewer's own hands.
import icons { Icon }
import widgets/dialog
import ./picture { Picture }
import ./reading { Hint, full_strength }
import ./solids { Solid }
import ./wording { hint_text, perspective }

pub view CloseUp(solid: Solid, first_hint: Hint, spin: F64, on.close) {
  var hint: Hint = first_hint
  var has_gaps = false

  <dialog.Dialog class="close-up" aria-label={solid.title} on.close={on.close()}>
    <div class="body">
      <header>
        <h2>"{solid.title}, {hint_text(@hint)}"</h2>
        <button class="ghost icon" aria-label="Close" on.click={on.close()}>
          <Icon name={icons.x}/>
        </button>
      </header>
      <div class="stage">
        <Picture
          solid={solid}
          hint={@hint}
          spin={spin}
          has_gaps={@has_gaps}
          aria-label="The {solid.name}, close up"
        />
      </div>
      <div class="slider">
        <b class="amber">"Amber"</b>
        <input
          type="range"
          autofocus
          aria-label="Hint"
          aria-valuetext={hint_text(@hint)}
          min={-full_strength}
          max={full_strength}
          value={edit @hint}
        />
        <b class="blue">"Blue"</b>
        <button class="small" disabled={@hint == first_hint} on.click={@hint = first_hint}>
          "Reset"
        </button>
      </div>
      <label>
        <input type="checkbox" role="switch" checked={edit @has_gaps}/>"Gaps at crossings"
      </label>
      <p class="muted">{perspective(solid, @hint)}</p>
    </div>
  </dialog.Dialog>
}
