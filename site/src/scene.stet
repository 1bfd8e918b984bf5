// Paints one moment of the show on the main canvas.
import browser
import math { pi }
import ./colors
import ./flowers { Flowers }
import ./geometry { ease }
import ./labels
import ./layout { Lane, Layout, Spot, joined_lane }
import ./marks
import ./pen { Pen, fill_with, stroke_with }
import ./ribbon { Ribbon }
import ./route { Stay }
import ./show { Show }
import ./thread

pub data Scene { show: read Show, layout: Layout, flowers: read Flowers }

pub fn Scene.paint(self, pen: Pen) {
  stays = @show.journey.stays()
  labels.paint_calendar(pen, @layout, @show.journey.records)
  for town in 0..@layout.town_count { @paint_town(pen, town) }
  for i, stay in stays { @paint_gap(pen, stay, @show.flown(i)) }
  thread.paint(pen, stays, @layout, @show.sewn())
  for town in 0..@layout.town_count { @paint_name(pen, town) }
  @paint_landing_place(pen)
  for i, stay in stays { @paint_piece(pen, stay, @show.flown(i)) }
}

fn Scene.ribbon(self, piece: Stay, lane: Lane) -> Ribbon {
  days = @show.journey.records.towns[piece.town].days
  Ribbon { layout: @layout, lane, piece, days, blooms: @show.blooms[piece.town], flowers: @flowers }
}

fn Scene.paint_name(self, pen: Pen, town: Size) {
  journey = @show.journey
  lane = @layout.lane(town)
  color = colors.of_town(town, lightness: 78)
  labels.paint_title(pen, @layout, lane, journey.town_name(town), color, journey.town_score(town))
}

fn Scene.paint_town(self, pen: Pen, town: Size) {
  lane = @layout.lane(town)
  whole = @ribbon(Stay { town, from: 0, to: @layout.day_count }, lane)
  whole.paint(pen)

  // The days that she spends elsewhere fall into shade as the thread is sewn.
  pen.begin_path()
  var left_on = 0
  for stay in @show.journey.stays().filter(stay => stay.town == town) {
    ribbon.add_outline(pen, @layout, lane.padded(), left_on, stay.from)
    left_on = stay.to
  }

  ribbon.add_outline(pen, @layout, lane.padded(), left_on, @layout.day_count)
  shade(pen, 0.36 * @show.sewn())
  marks.paint(pen, whole, @show.journey.bindings)
}

fn Scene.paint_gap(self, pen: Pen, stay: Stay, flown: F64) {
  if flown == 0.0 { return }
  pen.begin_path()
  ribbon.add_outline(pen, @layout, @layout.lane(stay.town).padded(), stay.from, stay.to)
  shade(pen, 1.0 - @show.mended())
}

// Darkens only what's already painted inside the pen's path, so that holes stay holes.
fn shade(pen: Pen, depth: F64) {
  pen.save()
  pen.global_composite_operation = :source_atop
  pen.global_alpha = depth
  fill_with(pen, colors.night)
  pen.restore()
}

// A line of tacking shows where the joined ribbon will be. With no route, it holds bare cloth.
fn Scene.paint_landing_place(self, pen: Pen) {
  route = @show.journey.route()
  labels.paint_title(pen, @layout, joined_lane, "Your year", colors.gold, route?.score)
  pen.begin_path()
  ribbon.add_outline(pen, @layout, joined_lane, 0, @layout.day_count)
  if route is none { fill_with(pen, colors.cloth) }
  pen.set_line_dash([5, 6])
  stroke_with(pen, "{colors.gold}70", 1.0)
  pen.set_line_dash(List<F64>())
}

// A piece on its way from its town's ribbon to the joined one.
fn Scene.paint_piece(self, pen: Pen, stay: Stay, flown: F64) {
  if flown == 0.0 { return }
  piece = @ribbon(stay, @layout.lane(stay.town).toward(joined_lane, flown))
  pen.save()
  if flown < 1.0 { piece.raise(pen, (pi * flown).sin()) }
  piece.paint(pen)
  piece.paint_hem(pen)
  marks.paint(pen, piece, @show.journey.bindings)
  pen.global_alpha = ease((flown - 0.95) / 0.05)
  labels.paint_caption(pen, @layout, stay, @show.journey.town_name(stay.town))
  pen.restore()
}

// A line through the day on every ribbon, and a frame on the one that she's looking at.
pub fn Scene.paint_cursor(self, pen: Pen, spot: Spot) {
  x = @layout.noon_x(spot.day)
  pen.fill_style = "{colors.ink}70"
  pen.fill_rect(x - 0.5, joined_lane.y(x, 0.0), 1, @layout.height())

  lane = @layout.lane_of(spot).padded()
  width = @layout.day_width() + 5.0
  pen.begin_path()
  pen.round_rect(x - width / 2.0, lane.y(x, 0.0), width, lane.height, 4)
  stroke_with(pen, colors.night, 4.0)
  stroke_with(pen, colors.ink, 2.0)
}
