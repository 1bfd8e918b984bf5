// Tells a finger that's scrolling the page from one that means what it touches. The browser tells
// a slider or a canvas of both as they land, before it knows which is which.
import browser

// The browser has chosen whether to scroll by the time that a finger has gone this many pixels.
const slop = 16.0

type Gesture = deliberate | undecided(x: F64, y: F64) | scrolling

var gesture = Gesture.deliberate

// Waits until a finger lifts, goes sideways or scrolls. The mouse and the keys needn't wait.
pub fn is_deliberate() -> Bool {
  await until @gesture is not :undecided(_, _)
  @gesture == :deliberate
}

pub fn watch() {
  window.on_pointerdown(event => land(event), capture: true)
  window.on_pointermove(event => follow(event), capture: true)
  window.on_pointerup(event => if event.is_primary { @gesture = :deliberate }, capture: true)
  window.on_pointercancel(_ => if @gesture is :undecided(_, _) { @gesture = :scrolling })

  // A slider may go on following a finger that's scrolling, until it lifts. A pen doesn't say when.
  window.on_touchend(event => if event.touches.is_empty() { end_scroll() })
  window.on_touchcancel(_ => end_scroll())
  window.on_keydown(_ => end_scroll(), capture: true)
}

fn land(event: browser.PointerEvent) {
  if not event.is_primary { return }
  can_scroll = event.pointer_type != "mouse"
  @gesture = if can_scroll { :undecided(event.client_x, event.client_y) } else { :deliberate }
}

fn follow(event: browser.PointerEvent) {
  if not event.is_primary { return }

  // A pointer that's scrolling reports no moves.
  end_scroll()
  if @gesture is :undecided(x, y)
      and (event.client_x - x).abs() > max(slop, (event.client_y - y).abs()) {
    @gesture = :deliberate
  }
}

fn end_scroll() {
  if @gesture == :scrolling { @gesture = :deliberate }
}
