// Where things go on the main canvas, in CSS pixels. From the top, it has the joined ribbon, the
// calendar, and then a ribbon for each town. A day has the same x on all of them.
import ./geometry { mix }

// The path of a ribbon, which sways a little as it goes.
pub data Lane { middle: F64, height: F64, phase: F64 }

// `depth` is 0 at the ribbon's top edge, and 1 at its bottom edge.
pub fn Lane.y(self, x: F64, depth: F64) -> F64 {
  @middle + (depth - 0.5) * @height + 2.5 * (x / 70.0 + @phase).sin()
}

// This takes in the petals that hang over the edges.
pub fn Lane.padded(self) -> Lane { Lane { ..self, height: @height + 4.0 } }

pub fn Lane.toward(self, other: Lane, share: F64) -> Lane {
  Lane {
    middle: mix(@middle, other.middle, share),
    height: mix(@height, other.height, share),
    phase: mix(@phase, other.phase, share),
  }
}

pub const joined_lane = Lane { middle: 54.0, height: 66.0, phase: 0.0 }
pub const calendar_y = 140.0
const towns_top = 146.0

pub data Layout { width: F64, day_count: Size, town_count: Size }

// On a narrow screen, a town's name goes above its ribbon and not beside it.
pub fn Layout.is_narrow(self) -> Bool { @width < 640.0 }

pub fn Layout.left(self) -> F64 {
  if @is_narrow() { 5.0 } else { 124.0 }
}

fn Layout.row_height(self) -> F64 {
  if @town_count <= 4 { 80.0 } else { 58.0 }
}

pub fn Layout.height(self) -> F64 { towns_top + F64(@town_count) * @row_height() + 4.0 }

pub fn Layout.day_width(self) -> F64 { (@width - @left() - 5.0) / F64(@day_count) }

// Where a day begins.
pub fn Layout.x(self, day: Int) -> F64 { @left() + F64(day) * @day_width() }

pub fn Layout.noon_x(self, day: Int) -> F64 { @x(day) + @day_width() / 2.0 }

pub fn Layout.lane(self, town: Size) -> Lane {
  (drop, gap) = if @is_narrow() { (8.0, 24.0) } else { (0.0, 14.0) }
  Lane {
    middle: towns_top + (F64(town) + 0.5) * @row_height() + drop,
    height: @row_height() - gap,
    phase: 0.6 * F64(town + 1),
  }
}

// A day on one town's ribbon, or on the joined ribbon if `town` is none.
pub data Spot { day: Size, town: Size? = none }

pub fn Layout.lane_of(self, spot: Spot) -> Lane {
  spot.town.map(town => @lane(town)) else joined_lane
}

pub fn Layout.nearest_spot(self, x: F64, y: F64) -> Spot {
  day = Size(((x - @left()) / @day_width()).floor().to_int_clamped(0, @day_count - 1))
  if y < towns_top { return Spot { day } }
  Spot {
    day,
    town: Size(((y - towns_top) / @row_height()).floor().to_int_clamped(0, @town_count - 1)),
  }
}
