import icons { Icon }
import router
import widgets/dialog
import ./unsaved_notice { UnsavedNotice }
import ./viewer_picker { ViewerPicker }

pub view Layout(children: view()) {
  live section = router.segments().first() else ""

  <div class="frame dark">
    <header>
      <a class="home" href="/" aria-label="Which Face Is Nearer">
        <Icon name={icons.box}/><span>"Which Face Is Nearer"</span>
      </a>
      <nav>
        <a href="/" aria-current={if @section is "" | "measure" { "page" }}>
          "Measure"
        </a>
        <a href="/results" aria-current={if @section == "results" { "page" }}>
          "Results"
        </a>
        <a href="/gallery" aria-current={if @section == "gallery" { "page" }}>
          "Gallery"
        </a>
      </nav>
      // A run's screen names its own viewer, who can't be changed there.
      if @section != "measure" { <div class="picker"><ViewerPicker/></div> }
    </header>
    <main>children()</main>
    <dialog.ConfirmDialog/>
    <UnsavedNotice/>
  </div>
}
