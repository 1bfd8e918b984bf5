// Paints a length of one town's ribbon: the cloth, the weather that's woven into it, and the
// flowers.
import browser
import ./colors
import ./flowers { Flowers }
import ./geometry { Point, mix }
import ./layout { Lane, Layout }
import ./pen { Pen, fill_with, stroke_with }
import ./route { Stay }
import ./units { Unit }
import ./weather { Weather }

// `days` and `blooms` cover all of the records. A bloom goes from 0, which is shut, to 1.
pub data Ribbon {
  layout: Layout,
  lane: Lane,
  piece: Stay,
  days: [Weather],
  blooms: [F64],
  flowers: read Flowers,
}

pub fn Ribbon.paint(self, pen: Pen) {
  @paint_cloth(pen)
  @paint_rain(pen)
  @paint_warmth(pen)
  @paint_light(pen)
  @paint_holes(pen)
  for day in @piece.from..@piece.to {
    if @blooms[day] > 0.0 { @paint_flower(pen, day) }
  }
}

// Adds the outline of some days to the pen's path.
pub fn add_outline(pen: Pen, layout: Layout, lane: Lane, from: Int, to: Int) {
  (left, right) = (layout.x(from), layout.x(to))
  steps = ((right - left) / 10.0).ceil().to_int_clamped(1, 1000)
  xs = List.filled_by(steps + 1, step => left + (right - left) * F64(step) / F64(steps))
  pen.move_to(left, lane.y(left, 1.0))
  for x in xs { pen.line_to(x, lane.y(x, 0.0)) }
  for x in reverse xs { pen.line_to(x, lane.y(x, 1.0)) }
}

// Tilts the pen and casts a shadow, for a piece that's in the air. `height` is from 0 to 1.
pub fn Ribbon.raise(self, pen: Pen, height: F64) {
  (left, right) = (@layout.x(@piece.from), @layout.x(@piece.to))
  middle = (left + right) / 2.0
  pen.translate(middle, @lane.middle)
  pen.rotate(-height * min(0.14, 18.0 / (right - left)))
  pen.translate(-middle, -@lane.middle)

  pen.begin_path()
  below = Lane { ..@lane, middle: @lane.middle + 14.0 * height }
  for lane in [below, @lane] { add_outline(pen, @layout, lane, @piece.from, @piece.to) }
  fill_with(pen, "#05061499")
}

pub fn Ribbon.paint_hem(self, pen: Pen) {
  pen.begin_path()
  add_outline(pen, @layout, @lane, @piece.from, @piece.to)
  stroke_with(pen, colors.gold, 1.5)
}

// A day with a missing reading is a hole in the cloth.
fn Ribbon.paint_cloth(self, pen: Pen) {
  pen.begin_path()
  for (from, to) in runs(@piece, day => @days[day].is_complete()) {
    if @days[from].is_complete() { add_outline(pen, @layout, @lane, from, to) }
  }

  fill_with(pen, colors.cloth)
}

// Columns of pale dots tell a hole from dull cloth, even if it's narrower than one of them.
fn Ribbon.paint_holes(self, pen: Pen) {
  pen.begin_path()
  for (from, to) in runs(@piece, day => @days[day].is_complete()) {
    if @days[from].is_complete() { continue }
    (left, right) = (@layout.x(from), @layout.x(to))
    columns = ((right - left) / 7.0).round().to_int_clamped(1, 1000)
    for column in 0..columns {
      x = mix(left, right, (F64(column) + 0.5) / F64(columns))
      pen.move_to(x, @lane.y(x, 0.0))
      pen.line_to(x, @lane.y(x, 1.0))
    }
  }

  pen.save()
  pen.line_cap = :butt
  pen.set_line_dash([2.5, 3.5])
  stroke_with(pen, colors.hole, 2.0)
  pen.restore()
}

// Rain hangs from the top edge, and reaches halfway down at 30 mm.
fn Ribbon.paint_rain(self, pen: Pen) {
  pen.fill_style = "{colors.rain}70"
  width = min(@layout.day_width() * 0.6, 3.0)
  for day in @piece.from..@piece.to {
    if @days[day].rain is some(rain) and rain > 0 {
      x = @layout.noon_x(day)
      depth = 0.5 * min(Unit.millimeters.number(rain) / 30.0, 1.0).sqrt()
      pen.fill_rect(x - width / 2.0, @lane.y(x, 0.0), width, depth * @lane.height)
    }
  }
}

// Warmth is a line that's at the bottom edge at -10 °C, and at the top edge at 40 °C.
fn Ribbon.paint_warmth(self, pen: Pen) {
  pen.begin_path()
  for day in @piece.from..@piece.to {
    warmth = @days[day].warmth else continue
    x = @layout.noon_x(day)
    y = @lane.y(x, ((40.0 - Unit.celsius.number(warmth)) / 50.0).clamp(0.0, 1.0))
    is_joined = day > @piece.from and @days[day - 1].warmth is not none
    if is_joined { pen.line_to(x, y) } else { pen.move_to(x, y) }
  }

  stroke_with(pen, "{colors.warmth}80", 1.0)
}

fn Ribbon.paint_light(self, pen: Pen) {
  sheen = pen.create_linear_gradient(
    0,
    @lane.middle - @lane.height / 2.0,
    0,
    @lane.middle + @lane.height / 2.0,
  )
  sheen.add_color_stop(0, colors.of_town(@piece.town, lightness: 68))
  sheen.add_color_stop(1, colors.of_town(@piece.town, lightness: 44))
  pen.fill_style = sheen
  alpha = pen.global_alpha
  for (from, to) in runs(@piece, day => @blooms[day]) {
    if @blooms[from] == 0.0 { continue }
    pen.global_alpha = alpha * @blooms[from]
    pen.begin_path()
    add_outline(pen, @layout, @lane, from, to)
    pen.fill()
  }

  pen.global_alpha = alpha
}

fn Ribbon.paint_flower(self, pen: Pen, day: Int) {
  // Steps of an irrational size scatter the flowers evenly, and the same way each time.
  turn = F64(day + 31 * @piece.town)
  (depth, bulk) = ((turn * 0.618034).floor_mod(1.0), (turn * 0.754878).floor_mod(1.0))
  x = @layout.noon_x(day)
  at = Point { x, y: @lane.y(x, 0.12 + 0.76 * depth) }
  largest = min(0.55 * (@lane.height * @layout.day_width()).sqrt(), 0.2 * @lane.height)
  radius = largest * (0.4 + 0.6 * bulk * bulk) * @blooms[day]
  @flowers.stamp(pen, day, at, radius)
}

// Splits a piece into runs of days that are alike, since neighbors that are painted apart show a
// seam.
pub fn runs<T: Equal>(piece: Stay, kind_of: fn(Int) -> T) -> List<(Int, Int)> {
  var found = List<(Int, Int)>(), start: Int = piece.from
  for end in piece.from + 1..=piece.to {
    if end == piece.to or kind_of(end) != kind_of(start) {
      found.push((start, end))
      start = end
    }
  }

  found
}

expect runs(Stay { town: 0, from: 2, to: 7 }, day => day / 3) == [(2, 3), (3, 6), (6, 7)]
