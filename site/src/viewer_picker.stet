// Says who's chosen, and opens a dialog in which to choose, add, rename or remove a viewer.
import icons { Icon }
import widgets/dialog
import ./archive
import ./roster { NameProblem, Viewer }
import ./wording

pub view ViewerPicker() {
  var is_open = false
  live name = archive.roster.chosen().name

  <button
    class="chosen"
    aria-label="Viewer: {@name}"
    aria-haspopup="dialog"
    on.click={@is_open = true}
  >
    <Icon name={icons.user}/><span>{@name}</span><Icon name={icons.chevron_down}/>
  </button>
  if @is_open {
    <dialog.Dialog class="viewers" aria-label="Viewers" on.close={@is_open = false}>
      <div class="body">
        <header>
          <h2>"Who’s looking?"</h2>
          <button class="ghost icon" aria-label="Close" on.click={@is_open = false}>
            <Icon name={icons.x}/>
          </button>
        </header>
        <p class="muted">"Each viewer has their own runs and gallery."</p>
        <ul tabindex="-1">
          for viewer in archive.roster.viewers {
            <ViewerRow viewer={viewer} on.choose={@is_open = false}/>
          }
        </ul>
        <NameForm on.done={@is_open = false}/>
      </div>
    </dialog.Dialog>
  }
}

view ViewerRow(viewer: Viewer, on.choose) {
  var is_renaming = false
  live is_chosen = archive.roster.chosen_id == viewer.id

  action remove() {
    skip if running

    question = "Remove {viewer.name}?"
    detail = "All their runs will be deleted too."
    if await dialog.confirm(question, detail: detail, accept: "Remove", is_destructive: true) {
      archive.remove_viewer(viewer.id)
    }
  }

  <li>
    if @is_renaming {
      <NameForm renamed={viewer} on.done={@is_renaming = false}/>
    } else {
      <button
        class="ghost name"
        aria-pressed={@is_chosen}
        on.click={
          archive.choose_viewer(viewer.id)
          on.choose()
        }
      >
        <span>{viewer.name}</span>
        if @is_chosen { <Icon name={icons.check}/> }
      </button>
      <button class="ghost icon" aria-label="Rename {viewer.name}" on.click={@is_renaming = true}>
        <Icon name={icons.pencil}/>
      </button>
      <button
        class="ghost icon"
        aria-label="Remove {viewer.name}"
        disabled={archive.roster.viewers.size == 1}
        on.click={remove()}
      >
        <Icon name={icons.trash_2}/>
      </button>
    }
  </li>
}

// Renames a viewer, or adds one if it's given none.
view NameForm(renamed: Viewer? = none, on.done) {
  var typed: Text = renamed?.name else ""
  var problem: NameProblem? = none

  fn save() {
    if renamed is some(viewer) {
      archive.rename_viewer(viewer.id, @typed)
    } else {
      archive.add_viewer(@typed)
    }

    on.done()
  }

  <form on.submit={save() catch refused { @problem = refused }}>
    <label>
      if renamed is some(viewer) { "New name for {viewer.name}" } else { "New viewer’s name" }
      <input
        autocomplete="off"
        autofocus={renamed is not none}
        aria-invalid={@problem is not none}
        value={edit @typed}
        on.input={@problem = none}
      />
    </label>
    if renamed is none {
      <button class="primary">"Add viewer"</button>
    } else {
      <button>"Save"</button>
      <button type="button" class="ghost" on.click={on.done()}>"Cancel"</button>
    }
    if @problem is some(problem) {
      <p class="danger" role="alert">{wording.refusal(problem)}</p>
    }
  </form>
}
