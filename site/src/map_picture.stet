// Paints the map, with the route across it.
import browser
import math { pi }
import ./atlas { Atlas, Island, Landmark }
import ./colors
import ./geometry { Point }
import ./journey { Journey }
import ./pen { Pen, add_dot, fill_dot, fill_with, fitted, name_font, stroke_with, wrapped, write }

// `size` is the map's width and height. If `day` is given, the map shows how far she has come by
// then.
pub data MapPicture { atlas: read Atlas, journey: read Journey, size: F64, day: Size? }

pub fn MapPicture.paint(self, pen: Pen) {
  for island in @atlas.islands { @paint_island(pen, island) }
  for landmark in @atlas.landmarks { @paint_landmark(pen, landmark) }
  stays = @journey.stays()
  for i in 1..stays.size {
    is_ahead = @day is some(day) and day < stays[i].from
    paint_move(pen, @site(stays[i - 1].town), @site(stays[i].town), is_ahead)
  }

  for town, _ in @atlas.towns { @paint_town(pen, town) }
  if @journey.town_on(@day else 0) is some(town) {
    pen.begin_path()
    add_dot(pen, @site(town), 10.0)
    stroke_with(pen, colors.ink, 2.5)
  }
}

fn MapPicture.scaled(self, point: Point) -> Point {
  Point { x: point.x * @size, y: point.y * @size }
}

fn MapPicture.site(self, town: Size) -> Point { @scaled(@atlas.towns[town]) }

fn MapPicture.paint_island(self, pen: Pen, island: Island) {
  pen.begin_path()
  for point in island.coast() { pen.line_to(point.x * @size, point.y * @size) }
  pen.close_path()
  for shallows in [30.0, 18.0, 8.0] { stroke_with(pen, "{colors.rain}10", shallows) }
  fill_with(pen, colors.land)
  stroke_with(pen, "{colors.soft_ink}90", 1.0)
}

fn MapPicture.paint_landmark(self, pen: Pen, landmark: Landmark) {
  sketch: List<(F64, F64)> = match landmark.terrain {
    :highland => [(-8, 4), (-2, -6), (2, 1), (4, -2), (8, 4)]
    :forest => [(0, 6), (0, 3), (-3.5, 3), (0, -5), (3.5, 3), (0, 3)]
    :desert => [(-6, 1), (-2, -1.5), (2, 1), (6, 0)]
    :meadow => [(-2, -2), (0, 2), (0, -3), (0, 2), (2, -2)]
    :harbor | :cape => [(-0.5, 0), (0.5, 0)]
  }

  at = @scaled(landmark.at)
  pen.begin_path()
  for (x, y) in sketch { pen.line_to(at.x + x, at.y + y) }
  stroke_with(pen, "{colors.soft_ink}58", 1.0)
}

// A move bows to its left, so that the way back doesn't hide the way out.
fn paint_move(pen: Pen, from: Point, to: Point, is_ahead: Bool) {
  heading = (to.y - from.y).atan2(to.x - from.x)
  middle = from.toward(to, 0.5)
  control = middle.away(heading - pi / 2.0, 0.25 * from.distance_to(to))
  pen.begin_path()
  pen.move_to(from.x, from.y)
  pen.quadratic_curve_to(control.x, control.y, to.x, to.y)

  tip = middle.toward(control, 0.5)
  for spread in [-0.5, 0.5] {
    barb = tip.away(heading + spread, -7.0)
    pen.move_to(tip.x, tip.y)
    pen.line_to(barb.x, barb.y)
  }

  stroke_with(pen, if is_ahead { "{colors.gold}50" } else { colors.gold }, 1.6)
}

fn MapPicture.paint_town(self, pen: Pen, town: Size) {
  at = @site(town)
  fill_dot(pen, at, 7.0, colors.night)
  fill_dot(pen, at, 5.0, colors.of_town(town))
  if @atlas.is_crowded() { @paint_name_beside(pen, town) } else { @paint_name_above(pen, town) }
}

fn MapPicture.paint_name_above(self, pen: Pen, town: Size) {
  at = @site(town)
  pen.font = name_font(13)
  name = fitted(pen, @journey.town_name(town), @size / 3.0)
  width = pen.measure_text(name).width
  x = max(min(at.x - width / 2.0, @size - width - 2.0), 2.0)
  write(pen, name, Point { x, y: at.y - 15.0 }, colors.of_town(town, lightness: 82))
}

const line_height = 11.0

// The name goes outside the ring. A long one is set smaller, and on two lines if its row has room.
fn MapPicture.paint_name_beside(self, pen: Pen, town: Size) {
  (at, name) = (@site(town), @journey.town_name(town))
  room = min(at.x, @size - at.x) - 15.0
  pen.font = name_font(13)
  if pen.measure_text(name).width > room { pen.font = name_font(11) }
  is_tall = @site(1).y - @site(0).y >= 2.0 * line_height
  lines: List<Text> = if is_tall { wrapped(pen, name, room) } else { [fitted(pen, name, room)] }
  for i, line in lines {
    x = if at.x > @size / 2.0 { at.x + 13.0 } else { at.x - 13.0 - pen.measure_text(line).width }
    y = at.y + 4.0 + line_height * (F64(i) - F64(lines.size - 1) / 2.0)
    write(pen, line, Point { x, y }, colors.of_town(town, lightness: 82))
  }
}
