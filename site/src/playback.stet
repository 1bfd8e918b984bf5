// Plays the show. Nothing runs once it's over, so a page at rest draws no frames.
import ./show { Show }
import ./state

pub var current = Show(state.journey)

task follow_journey {
  restart on state.journey

  @current.follow(state.journey)
}

task play {
  run while not @current.is_over()

  if Window.matches_media("(prefers-reduced-motion: reduce)") {
    @current.skip_to_end()
    return
  }

  var last_frame = await Window.next_frame()
  while not @current.is_over() {
    now = await Window.next_frame()

    // A hidden tab gets no frames, so a long gap counts as a short one.
    @current.advance(min(now - last_frame, 100.0) / 1000.0)
    last_frame = now
  }
}

pub fn replay() { @current = Show(state.journey) }
