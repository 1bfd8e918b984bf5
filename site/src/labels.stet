// The words on the main canvas.
import browser
import ./calendar { month_of, short_date }
import ./colors
import ./geometry { Point }
import ./layout { Lane, Layout, calendar_y, joined_lane }
import ./lettering { Lettering }
import ./pen { Pen, fitted, name_font, small_font, write }
import ./route { Stay }
import ./weather { Records }

// Long records are marked by months and short ones by days, wherever a label has room.
pub fn paint_calendar(pen: Pen, layout: Layout, records: Records) {
  pen.font = small_font
  is_by_month = layout.day_count > 90
  var free_from = 0.0
  for day in 0..layout.day_count {
    (date, x) = (records.date(day), layout.x(day))
    if x < free_from or (is_by_month and date.day != 1) { continue }
    label = if is_by_month { month_of(date) } else { short_date(date) }
    free_from = x + if is_by_month { 25.0 } else { 50.0 }
    pen.fill_style = "#ffffff14"
    pen.fill_rect(x, calendar_y - 11.0, 1, layout.height())
    pen.fill_style = colors.soft_ink
    if free_from <= layout.width {
      Lettering.fill(pen, label, Point { x: x + 3.0, y: calendar_y }, none)
    }
  }
}

// A ribbon's name, and how many perfect days it has. The joined one has no score without a route.
pub fn paint_title(pen: Pen, layout: Layout, lane: Lane, name: Str, color: Str, score: Int?) {
  room = if layout.is_narrow() { layout.width / 2.0 } else { layout.left() - 10.0 }
  y = lane.middle - if layout.is_narrow() { lane.height / 2.0 + 6.0 } else { 2.0 }
  pen.font = name_font(15)
  shown = fitted(pen, name, room)
  write(pen, shown, Point { x: 2.0, y }, color)

  score_at = if layout.is_narrow() {
    Point { x: pen.measure_text(shown).width + 10.0, y }
  } else {
    Point { x: 2.0, y: y + 15.0 }
  }

  pen.font = small_font
  count = score.map(days => days.with_noun("perfect day", "perfect days")) else "no route"
  write(pen, count, score_at, colors.soft_ink)
}

// The town's name under a piece of the joined ribbon.
pub fn paint_caption(pen: Pen, layout: Layout, stay: Stay, name: Str) {
  (left, right) = (layout.x(stay.from), layout.x(stay.to))
  y = joined_lane.middle + joined_lane.height / 2.0 + 18.0
  pen.font = name_font(if layout.is_narrow() { 11 } else { 13 })
  pen.fill_style = colors.of_town(stay.town, lightness: 78)
  pen.text_align = :center

  // A name that nearly fits is squeezed rather than cut.
  room = right - left - 4.0
  Lettering.fill(pen, fitted(pen, name, room * 1.2), Point { x: (left + right) / 2.0, y }, room)
  pen.text_align = :left
}
