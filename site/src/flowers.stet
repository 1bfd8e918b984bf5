// A frame has about a thousand flowers. Stamping them from a few pictures is much quicker than
// drawing each petal.
import browser
import math { tau }
import ./colors
import ./geometry { Point }
import ./pen { Pen, fill_dot }

const picture_size = 48
const petal_count = 5
const picture_count = 3

pub type Flowers { pictures: List<HTMLCanvasElement> }

pub fn Flowers.new() -> Flowers {
  Flowers { pictures: List.filled_by(picture_count, i => picture(F64(i) / F64(picture_count))) }
}

// `turn` rotates the flower by that share of a petal.
fn picture(turn: F64) -> HTMLCanvasElement {
  canvas = document.create_element("canvas")
  canvas.width = picture_size
  canvas.height = picture_size
  pen = canvas.get_context("2d") else return canvas
  radius = F64(picture_size) / 2.0
  heart = Point { x: radius, y: radius }
  for petal in 0..petal_count {
    angle = tau * (F64(petal) + turn) / F64(petal_count)
    fill_dot(pen, heart.away(angle, radius * 0.6), radius * 0.37, colors.petal)
  }

  fill_dot(pen, heart, radius * 0.3, colors.pollen)
  canvas
}

pub fn Flowers.stamp(self, pen: Pen, kind: Int, at: Point, radius: F64) {
  pen.draw_image(
    @pictures[kind % picture_count],
    at.x - radius,
    at.y - radius,
    2.0 * radius,
    2.0 * radius,
  )
}
