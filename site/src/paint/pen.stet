// Shapes and lettering that all parts of the picture use.
import browser
import math { tau }
import ../cabinet { Point }

pub type Pen = CanvasRenderingContext2D

pub const serif = "'Iowan Old Style', 'Palatino Linotype', 'Times New Roman', serif"
pub const sans = "system-ui, sans-serif"

pub fn disc(pen: Pen, center: Point, radius: F64, color: Str) {
  pen.fill_style = color
  pen.begin_path()
  pen.arc(center.x, center.y, radius, 0, tau)
  pen.fill()
}

pub fn ring(pen: Pen, center: Point, radius: F64, width: F64, color: Str) {
  pen.line_width = width
  pen.stroke_style = color
  pen.begin_path()
  pen.arc(center.x, center.y, radius, 0, tau)
  pen.stroke()
}

pub fn trace_path(pen: Pen, points: [Point]) {
  pen.begin_path()
  for point in points { pen.line_to(point.x, point.y) }
}

pub fn line(pen: Pen, points: [Point], width: F64, color: Str) {
  trace_path(pen, points)
  pen.line_width = width
  pen.stroke_style = color
  pen.stroke()
}

// Fills a rounded box in the pen's current style.
pub fn slab(pen: Pen, left: F64, top: F64, width: F64, height: F64, radius: F64 = 3.0) {
  pen.begin_path()
  pen.round_rect(left, top, width, height, radius)
  pen.fill()
}

// Makes the pen fill with colors that are spread evenly from `top` to `bottom`.
pub fn shade(pen: Pen, top: F64, bottom: F64, colors: [Str]) {
  gradient = pen.create_linear_gradient(0, top, 0, bottom)
  for at, color in colors {
    gradient.add_color_stop(F64(at) / F64(colors.size - 1), color)
  }

  pen.fill_style = gradient
}

// Text that's wider than `room` is squeezed to fit.
pub fn letter(pen: Pen, text: Str, center: Point, room: F64, color: Str) {
  pen.text_align = :center
  pen.text_baseline = :middle
  pen.fill_style = color
  Lettering.write(pen, text, center, room)
}

pub fn letter_lines(pen: Pen, lines: [Text], center: Point, spacing: F64, room: F64, color: Str) {
  for at, text in lines {
    drop = (F64(at) - F64(lines.size - 1) / 2.0) * spacing
    letter(pen, text, Point { ..center, y: center.y + drop }, room, color)
  }
}

// A canvas only gives back pixels, so its text goes through a port, where a test can read it.
pub port Lettering {
  write(pen: Pen, text: Str, center: Point, room: F64)
}

pub data CanvasLettering {}

pub CanvasLettering is Lettering {
  fn write(self, pen: Pen, text: Str, center: Point, room: F64) {
    pen.fill_text(text, center.x, center.y, room)
  }
}
