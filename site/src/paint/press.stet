// Paints the press and the rails that lead from it.
import browser
import math { tau }
import ../cabinet { Point }
import ../rolling { Rail, Run, lower_rail, upper_rail }
import ./pen { Pen, disc, letter, line, shade, slab }

pub fn paint_rails(pen: Pen, width: F64) {
  paint_rail(pen, upper_rail(width))
  paint_rail(pen, lower_rail(width))
}

fn paint_rail(pen: Pen, rail: Rail) {
  line(pen, lowered(rail, 7.0), 6.0, "rgb(0 0 0 / 0.3)")
  line(pen, lowered(rail, 2.5), 5.0, "#8a6c35")
  line(pen, lowered(rail, 0.7), 1.4, "#f0d58f")
}

fn lowered(rail: Rail, by: F64) -> List<Point> {
  [rail.from, rail.to].map(end => Point { ..end, y: end.y + by })
}

// This goes over the coins, so that they seem to come out of it.
pub fn paint_press(pen: Pen, width: F64, run: Run) {
  mouth = upper_rail(width).from
  pen.save()
  pen.translate(mouth.x, mouth.y)
  turn = F64(run.struck()) * 0.09
  paint_cog(pen, Point { x: -8.0, y: -38.0 }, 12, turn)
  paint_cog(pen, Point { x: 26.0, y: -38.0 }, 8, -turn * 12.0 / 8.0 + 0.4)
  shade(pen, -36.0, 12.0, ["#f0d58f", "#c9a14e", "#8a6c35"])
  slab(pen, -32.0, -36.0, 74.0, 44.0, radius: 7.0)
  slab(pen, -36.0, 5.0, 82.0, 7.0)
  pen.fill_style = "#17110a"
  slab(pen, -22.0, -27.0, 54.0, 24.0)
  pen.font = "bold 18px ui-monospace, monospace"
  letter(pen, run.struck().zero_pad(4), Point { x: 5.0, y: -14.0 }, 48.0, "#fff3d6")
  pen.restore()
}

fn paint_cog(pen: Pen, center: Point, teeth: Int, turn: F64) {
  radius = F64(teeth) * 1.55
  for tooth in 0..teeth {
    angle = turn + tau * F64(tooth) / F64(teeth)
    tip = Point {
      x: center.x + (radius + 3.5) * angle.cos(),
      y: center.y + (radius + 3.5) * angle.sin(),
    }

    line(pen, [center, tip], 5.0, "#a9853f")
  }

  disc(pen, center, radius, "#a9853f")
  disc(pen, center, radius - 4.0, "#3a2b16")
  disc(pen, center, radius * 0.4, "#d2ab58")
}
