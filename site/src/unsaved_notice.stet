import ./archive

// Says that the latest change wasn't saved, until that's dismissed or another change is saved.
pub view UnsavedNotice() {
  var dismissed = 0

  if archive.has_failed and archive.failure_count > @dismissed {
    // With a new key, a screen reader announces each failure.
    <div key={archive.failure_count}>
      <div class="unsaved" popover="manual" on.mount={Window.show_above_modals(element)}>
        <p role="alert">
          <span>"Your changes couldn't be saved on this device."</span>
          " "
          <button on.click={@dismissed = archive.failure_count}>"Dismiss"</button>
        </p>
      </div>
    </div>
  }
}
