// Paints the main canvas.
import browser
import ./calendar { month_of, short_date }
import ./colors
import ./journey { Journey }
import ./layout { Lane, Layout, calendar_y, joined_lane }
import ./pen { Pen, fill_with, fitted, name_font, small_font, stroke_with }
import ./ribbon { Ribbon }
import ./route { Stay }
import ./thread

pub data Scene { journey: read Journey, layout: Layout, blooms: [List<F64>] }

pub fn Scene.paint(self, pen: Pen) {
  @paint_calendar(pen)
  for town in 0..@layout.town_count { @paint_town(pen, town) }
  thread.paint(pen, @journey.stays(), @layout, 1.0)
  if @journey.plan is some(plan) {
    @paint_label(pen, joined_lane, "Your year", colors.gold, plan.score)
  }

  for stay in @journey.stays() { @paint_chosen(pen, stay) }
}

fn Scene.ribbon(self, piece: Stay, lane: Lane) -> Ribbon {
  Ribbon {
    layout: @layout,
    lane,
    piece,
    days: @journey.records.towns[piece.town].days,
    blooms: @blooms[piece.town],
  }
}

// The days that she spends elsewhere are in shade.
fn Scene.paint_town(self, pen: Pen, town: Size) {
  lane = @layout.lane(town)
  @paint_label(
    pen,
    lane,
    @journey.town_name(town),
    colors.of_town(town, lightness: 78),
    @journey.town_score(town),
  )
  whole = @ribbon(Stay { town, from: 0, to: @layout.day_count }, lane)
  whole.paint(pen)

  pen.begin_path()
  var left_on = 0
  for stay in @journey.stays().filter(stay => stay.town == town) {
    whole.add_outline(pen, left_on, stay.from)
    left_on = stay.to
  }

  whole.add_outline(pen, left_on, @layout.day_count)
  shade(pen, 0.36)
}

// Darkens only what's already painted inside the pen's path, so that holes stay holes.
fn shade(pen: Pen, depth: F64) {
  pen.save()
  pen.global_composite_operation = :source_atop
  pen.global_alpha = depth
  fill_with(pen, colors.night)
  pen.restore()
}

fn Scene.paint_chosen(self, pen: Pen, stay: Stay) {
  piece = @ribbon(stay, joined_lane)
  piece.paint(pen)
  piece.paint_hem(pen)
  @paint_caption(pen, stay)
}

fn Scene.paint_caption(self, pen: Pen, stay: Stay) {
  (left, right) = (@layout.x(stay.from), @layout.x(stay.to))
  (name, room) = (@journey.town_name(stay.town), right - left - 6.0)
  pen.font = name_font(if @layout.is_narrow() { 11 } else { 13 })
  pen.fill_style = colors.of_town(stay.town, lightness: 78)
  pen.text_align = :center
  pen.fill_text(
    fitted(pen, name, room),
    (left + right) / 2.0,
    joined_lane.middle + joined_lane.height / 2.0 + 19.0,
  )
  pen.text_align = :left
}

// Long records are marked by months and short ones by days, wherever a label has room.
fn Scene.paint_calendar(self, pen: Pen) {
  pen.font = small_font
  is_by_month = @layout.day_count > 90
  var free_from = 0.0
  for day in 0..@layout.day_count {
    (date, x) = (@journey.records.date(day), @layout.x(day))
    if x < free_from or (is_by_month and date.day != 1) { continue }
    label = if is_by_month { month_of(date) } else { short_date(date) }
    free_from = x + if is_by_month { 25.0 } else { 50.0 }
    pen.fill_style = "#ffffff14"
    pen.fill_rect(x, calendar_y - 11.0, 1, @layout.height())
    pen.fill_style = colors.soft_ink
    if free_from <= @layout.width { pen.fill_text(label, x + 3.0, calendar_y) }
  }
}

fn Scene.paint_label(self, pen: Pen, lane: Lane, title: Str, color: Str, perfect_days: Int) {
  score = perfect_days.with_noun("perfect day", "perfect days")
  room = if @layout.is_narrow() { @layout.width / 2.0 } else { @layout.left() - 10.0 }
  y = if @layout.is_narrow() { lane.middle - lane.height / 2.0 - 6.0 } else { lane.middle - 2.0 }

  pen.font = name_font(15)
  pen.fill_style = color
  name = fitted(pen, title, room)
  name_width = pen.measure_text(name).width
  pen.fill_text(name, 2, y)

  pen.font = small_font
  pen.fill_style = colors.soft_ink
  if @layout.is_narrow() {
    pen.fill_text(score, name_width + 10.0, y)
  } else {
    pen.fill_text(score, 2, y + 15.0)
  }
}
