// The two keys that the viewer holds, on the keyboard or on the screen.
import browser
import ./reading { Reading, answer_of }
import ./stopwatch { longest_gap }
import ./wall_clock { WallClock }

// Each key and finger is followed by itself, so that lifting one doesn't cancel another.
type Control = key(code: Text) | pointer(id: Int)

table reading_for(key: Str) -> Reading? {
  "ArrowLeft" or "f" or "F"  => :amber
  "ArrowRight" or "j" or "J" => :blue
  else                       => none
}

// A button for each reading. `on.answer` is sent whenever a key goes down or up, and then
// `on.press` if it went down. `on.pause` is sent for Escape, and when the page can no longer tell
// what's held. `is_timed` says that a clock is running on the answers, and `is_interrupted` that no
// key counts as held, as when a pop-up is about to take the keyboard and the pointer.
pub view Keys(
  is_timed: Bool = false,
  is_interrupted: Bool = false,
  picture: view(Reading) = view(_) {},
  on.answer: Reading?,
  on.press,
  on.pause,
) {
  var held = Map<Control, Reading>()

  fn hold(control: Control, reading: Reading) {
    if is_interrupted { return }
    @held[control] = reading
    on.answer(answer_of(@held.values()))
    on.press()
  }

  fn release(control: Control) {
    if @held.swap_remove(control) is not none { on.answer(answer_of(@held.values())) }
  }

  fn release_all() {
    @held = Map()
    on.answer(none)
    on.pause()
  }

  fn press(event: KeyboardEvent) {
    // The page still hears the keys after Escape, so those that are down stay held.
    if event.key == "Escape" { on.pause() }

    // A Mac doesn't report keys that are let go while Command is down.
    if event.meta_key { return release_all() }
    if event.ctrl_key or event.alt_key { return }
    reading = reading_for(event.key) else return
    event.prevent_default()
    if not event.repeat { hold(:key(event.code), reading) }
  }

  fn listen() {
    window.on_keydown(event => press(event))
    window.on_keyup(event => release(:key(event.code)))
    window.on_blur(_ => release_all())
    document.on_visibilitychange(_ => release_all())

    // The browser's menu takes the keyboard, though the window may keep the focus.
    window.on_contextmenu(event => if not event.default_prevented { release_all() })

    // So does the question that it asks before a reload.
    window.on_beforeunload(_ => release_all())
  }

  task notice_interruption {
    run while is_interrupted

    release_all()
  }

  // This goes by the date, since the steady clock may stand still while a device sleeps.
  task notice_sleep {
    run while is_timed or not @held.is_empty()

    var last_frame = WallClock.now()
    loop {
      _ = await Window.next_frame()
      now = WallClock.now()
      if (now - last_frame).ms() > longest_gap { release_all() }
      last_frame = now
    }
  }

  <div class="keys" on.mount={listen()}>
    for reading in Reading.all {
      <button
        class="plain key {reading.name}"
        aria-label="{reading.title} is nearer"
        aria-pressed={@held.values().has(reading)}
        on.pointerdown={if event.button == 0 { hold(:pointer(event.id), reading) }}
        // With this handler, the button hears a pointer that slides off it and is then lifted.
        on.pointermove={}
        on.pointerup={release(:pointer(event.id))}
        on.pointercancel={release(:pointer(event.id))}
        on.contextmenu.prevent={}
        on.keydown={
          if event.ctrl or event.alt or event.meta { return }
          if (event.key is " " | "Enter") and not event.repeat { hold(:key(event.code), reading) }
        }
      >
        picture(reading)
        <kbd>
          if reading == :amber { "←" } else { "→" }
        </kbd>
        <span><b>{reading.title}</b> " is nearer"</span>
      </button>
    }
  </div>
}
