// Paints one coin.
import browser
import ../cabinet { Point }
import ./pen { Pen, disc, letter }

pub table Metal | shine: Str | face: Str | edge: Str | ink: Str {
  gold          | "#ffeeb8"  | "#eab648" | "#8f5f14" | "#3f2603"
  silver        | "#ffffff"  | "#c9d1d9" | "#66717d" | "#1f2730"
  tarnished     | "#d6f7e6"  | "#7fdcb4" | "#1d5c48" | "#0c2b20"
}

// A coin is painted at this size and then scaled, so that all of them can share one font.
const full_size = 24.0
const smallest_legible = 11.0

pub fn choose_coin_font(pen: Pen) { pen.font = "bold 11px 'Arial Narrow', Arial, sans-serif" }

// `turn` is how far the coin has rolled, in radians.
pub fn paint_coin(pen: Pen, digits: Str, metal: Metal, center: Point, size: F64, turn: F64 = 0.0) {
  pen.save()
  pen.translate(center.x, center.y)
  pen.scale(size / full_size, size / full_size)
  disc(pen, Point { x: 0.0, y: 0.0 }, 11.8, metal.edge)
  disc(pen, Point { x: -0.4, y: -0.6 }, 10.9, metal.shine)
  disc(pen, Point { x: 0.0, y: 0.0 }, 10.2, metal.face)
  if size >= smallest_legible {
    pen.rotate(turn)
    letter(pen, digits, Point { x: 0.0, y: 0.8 }, 18.0, metal.ink)
  }

  pen.restore()
}
