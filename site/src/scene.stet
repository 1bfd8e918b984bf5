// Paints the main canvas.
import browser
import ./calendar { month_of, short_date }
import ./colors
import ./journey { Journey }
import ./layout { Lane, Layout, calendar_y }
import ./pen { Pen, fitted, name_font, small_font }
import ./ribbon { Ribbon }
import ./route { Stay }

pub data Scene { journey: read Journey, layout: Layout }

pub fn Scene.paint(self, pen: Pen) {
  @paint_calendar(pen)
  for town in 0..@layout.town_count {
    @paint_label(pen, town)
    @paint_piece(pen, Stay { town, from: 0, to: @layout.day_count }, @layout.lane(town))
  }
}

fn Scene.paint_piece(self, pen: Pen, piece: Stay, lane: Lane) {
  days = @journey.records.towns[piece.town].days
  blooms = @journey.matches.rows[piece.town].map(is_perfect => F64(Int(is_perfect)))
  Ribbon { layout: @layout, lane, piece, days, blooms }.paint(pen)
}

// Long records are marked by months and short ones by days, wherever a label has room.
fn Scene.paint_calendar(self, pen: Pen) {
  pen.font = small_font
  is_by_month = @layout.day_count > 90
  var free_from = 0.0
  for day in 0..@layout.day_count {
    (date, x) = (@journey.records.date(day), @layout.x(day))
    if x < free_from or (is_by_month and date.day != 1) { continue }
    label = if is_by_month { month_of(date) } else { short_date(date) }
    free_from = x + if is_by_month { 25.0 } else { 50.0 }
    pen.fill_style = "#ffffff14"
    pen.fill_rect(x, calendar_y - 11.0, 1, @layout.height())
    pen.fill_style = colors.soft_ink
    if free_from <= @layout.width { pen.fill_text(label, x + 3.0, calendar_y) }
  }
}

fn Scene.paint_label(self, pen: Pen, town: Size) {
  lane = @layout.lane(town)
  score = @journey.town_score(town).with_noun("perfect day", "perfect days")
  room = if @layout.is_narrow() { @layout.width / 2.0 } else { @layout.left() - 10.0 }
  y = if @layout.is_narrow() { lane.middle - lane.height / 2.0 - 6.0 } else { lane.middle - 2.0 }

  pen.font = name_font
  pen.fill_style = colors.of_town(town, lightness: 78)
  name = fitted(pen, @journey.town_name(town), room)
  name_width = pen.measure_text(name).width
  pen.fill_text(name, 2, y)

  pen.font = small_font
  pen.fill_style = colors.soft_ink
  if @layout.is_narrow() {
    pen.fill_text(score, name_width + 10.0, y)
  } else {
    pen.fill_text(score, 2, y + 15.0)
  }
}
