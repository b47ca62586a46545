import ./saving

// Says that the latest change wasn't saved, until that's dismissed or another change is saved.
pub view UnsavedNotice() {
  // Each failure gets a notice of its own, which is dismissed and announced by itself.
  if saving.failure_count > 0 { <Notice key={saving.failure_count}/> }
}

view Notice() {
  var is_dismissed = false

  if not @is_dismissed {
    <div class="unsaved" popover="manual" on.mount={Window.show_above_modals(element)}>
      <p role="alert">
        <span>"Your changes couldn't be saved on this device."</span>
        " "
        <button on.click={@is_dismissed = true}>"Dismiss"</button>
      </p>
    </div>
  }
}
