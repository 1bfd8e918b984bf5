// Every word on a canvas is painted through this port, since a test can't read words from pixels.
import browser
import ./geometry { Point }

pub port Lettering {
  // Fills a text in the pen's font and color. It's squeezed if it's wider than `room`.
  fill(pen: CanvasRenderingContext2D, text: Str, at: Point, room: F64?)
}

pub data CanvasLettering {}

pub CanvasLettering is Lettering {
  fn fill(self, pen: CanvasRenderingContext2D, text: Str, at: Point, room: F64?) {
    if room is some(width) {
      pen.fill_text(text, at.x, at.y, max_width: width)
    } else {
      pen.fill_text(text, at.x, at.y)
    }
  }
}
