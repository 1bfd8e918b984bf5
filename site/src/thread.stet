// The golden thread that runs through the towns' ribbons along the route.
import browser
import ./colors
import ./geometry { Point, ease, mix }
import ./layout { Layout }
import ./pen { Pen, fill_dot, stroke_with }
import ./route { Stay }

const step_length = 5.0

// `share` is how much of the thread has been sewn, from 0 to 1.
pub fn paint(pen: Pen, stays: [Stay], layout: Layout, share: F64) {
  points = path(stays, layout)
  sewn = points[..(share * F64(points.size)).to_int_clamped(0, points.size)]
  (some(knot), some(needle)) = (sewn.first(), sewn.last()) else return
  pen.begin_path()
  for point in sewn { pen.line_to(point.x, point.y) }
  stroke_with(pen, "{colors.night}b0", 5.0)
  stroke_with(pen, colors.gold, 2.2)
  for end in [knot, needle] {
    fill_dot(pen, end, 5.5, colors.night)
    fill_dot(pen, end, 4.0, colors.gold)
  }
}

fn path(stays: [Stay], layout: Layout) -> List<Point> {
  var points = List<Point>()
  for stay in stays {
    stitch = along(stay, layout)
    if points.last() is some(last) { points.extend(across(last, stitch[0])) }
    points.extend(stitch)
  }

  points
}

// This stops short of the stay's ends, to leave room for the turns.
fn along(stay: Stay, layout: Layout) -> List<Point> {
  (left, right) = (layout.x(stay.from), layout.x(stay.to))
  turn = min(9.0, (right - left) / 3.0)
  shares(right - left).map(share => {
    x = mix(left + turn, right - turn, share)
    Point { x, y: layout.lane(stay.town).y(x, 0.5) }
  })
}

// An S-shaped curve, which leaves and arrives level.
fn across(from: Point, to: Point) -> List<Point> {
  shares(from.distance_to(to)).map(share => Point {
    x: mix(from.x, to.x, 0.5 + 4.0 * (share - 0.5).powi(3)),
    y: mix(from.y, to.y, ease(share)),
  })
}

// Even steps from 0 to 1, enough of them for a line of this length.
fn shares(length: F64) -> List<F64> {
  steps = (length / step_length).to_int_clamped(1, 1000)
  List.filled_by(steps + 1, step => F64(step) / F64(steps))
}
