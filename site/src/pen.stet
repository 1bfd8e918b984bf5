// Strokes that both canvases use.
import browser
import math { tau }
import ./colors
import ./geometry { Point }
import ./lettering { Lettering }

pub type Pen = CanvasRenderingContext2D

pub const small_font = "11px system-ui, sans-serif"

pub fn name_font(size: Int) -> Text {
  "italic {size}px 'Iowan Old Style', Palatino, Georgia, 'Liberation Serif', serif"
}

// Wipes a canvas, and returns a pen that measures in CSS pixels but draws as sharply as the screen
// can.
pub fn fresh_pen(canvas: HTMLCanvasElement, width: F64, height: F64) -> Pen? {
  ratio = window.device_pixel_ratio
  (across, down) = (
    (width * ratio).round().to_int_clamped(1, 16384),
    (height * ratio).round().to_int_clamped(1, 16384),
  )
  if canvas.width != across { canvas.width = across }
  if canvas.height != down { canvas.height = down }
  pen = try canvas.get_context("2d")
  pen.reset()
  pen.scale(F64(across) / width, F64(down) / height)
  pen.image_smoothing_quality = :medium
  pen.line_cap = :round
  pen.line_join = :round
  pen
}

// Adds a circle to the pen's path.
pub fn add_dot(pen: Pen, at: Point, radius: F64) {
  pen.move_to(at.x + radius, at.y)
  pen.arc(at.x, at.y, radius, 0, tau)
}

pub fn fill_dot(pen: Pen, at: Point, radius: F64, color: Str) {
  pen.begin_path()
  add_dot(pen, at, radius)
  fill_with(pen, color)
}

pub fn fill_with(pen: Pen, color: Str) {
  pen.fill_style = color
  pen.fill()
}

pub fn stroke_with(pen: Pen, color: Str, width: F64) {
  pen.stroke_style = color
  pen.line_width = width
  pen.stroke()
}

// The dark rim keeps a text readable where a line passes behind it.
pub fn write(pen: Pen, text: Str, at: Point, color: Str) {
  pen.stroke_style = "{colors.night}c0"
  pen.line_width = 3.5
  pen.stroke_text(text, at.x, at.y)
  pen.fill_style = color
  Lettering.fill(pen, text, at, none)
}

// Shortens a text until it fits in the pen's font. It's empty if hardly any of it does.
pub fn fitted(pen: Pen, text: Str, room: F64) -> Text {
  if pen.measure_text(text).width <= room { return text }
  for size in reverse 3..min(text.size, 60) {
    shorter = "{text.first_bytes(size).trim()}…"
    if pen.measure_text(shorter).width <= room { return shorter }
  }

  ""
}

// Breaks a text that doesn't fit into two lines, after a space or a hyphen if one will do.
pub fn wrapped(pen: Pen, text: Str, room: F64) -> List<Text> {
  if pen.measure_text(text).width <= room { return [text] }
  for size in reverse 1..min(text.size, 60) {
    if text[size - 1] is ' ' | '-' and pen.measure_text(text[..size].trim()).width <= room {
      return [text[..size].trim(), fitted(pen, text[size..], room)]
    }
  }

  [fitted(pen, text, room)]
}
