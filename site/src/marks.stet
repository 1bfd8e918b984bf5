// Marks her plans on a ribbon: a frame where she must be, and stripes where she can't be.
import browser
import ./bindings { Binding, is_held, is_open }
import ./colors
import ./layout { Lane }
import ./pen { Pen, stroke_with }
import ./ribbon { Ribbon, add_outline, runs }

const stripe_gap = 9.0

pub fn paint(pen: Pen, on: Ribbon, bindings: [Binding]) {
  if bindings.is_empty() { return }
  town = on.piece.town
  for (from, to) in runs(on.piece, day => is_open(bindings, town, day)) {
    if not is_open(bindings, town, from) { paint_stripes(pen, on, from, to) }
  }

  for (from, to) in runs(on.piece, day => is_held(bindings, town, day)) {
    if is_held(bindings, town, from) { paint_frame(pen, on, from, to) }
  }
}

// The edge shows a day that's too narrow for a stripe.
fn paint_stripes(pen: Pen, on: Ribbon, from: Int, to: Int) {
  pen.begin_path()
  add_outline(pen, on.layout, on.lane, from, to)
  stroke_with(pen, colors.barred, 1.0)
  pen.save()
  pen.clip()
  pen.begin_path()
  rise = on.lane.height + 10.0
  var x = on.layout.x(from) - rise
  while x < on.layout.x(to) {
    pen.move_to(x, on.lane.middle + rise / 2.0)
    pen.line_to(x + rise, on.lane.middle - rise / 2.0)
    x += stripe_gap
  }

  stroke_with(pen, colors.barred, 1.7)
  pen.restore()
}

// Its heavy top and bottom tell it from the frame round the day that she's looking at.
fn paint_frame(pen: Pen, on: Ribbon, from: Int, to: Int) {
  pen.begin_path()
  add_outline(pen, on.layout, on.lane, from, to)
  stroke_with(pen, colors.ink, 1.5)
  pen.begin_path()
  for side in [-0.5, 0.5] {
    edge = Lane { ..on.lane, middle: on.lane.middle + side * on.lane.height, height: 0.0 }
    add_outline(pen, on.layout, edge, from, to)
  }

  stroke_with(pen, colors.night, 8.0)
  stroke_with(pen, colors.ink, 5.5)
}
