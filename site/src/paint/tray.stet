// Paints one tray: its back, its chance range and the brass plate under it.
import browser
import random
import ../assay { Tally }
import ../cabinet { Bin, Point, floor, height, rim }
import ../chance { Chance }
import ../wording { Plate }
import ./pen { Pen, disc, letter, line, sans, serif, shade, slab, trace_path }

const plate_top = floor + 2.0
const plate_bottom = height - 8.0

// `tarnish` runs from 0 for bright brass to 1 for green.
pub fn paint_tray(pen: Pen, bin: Bin, tally: Tally, tarnish: F64) {
  shade(pen, rim, floor, ["#17120e", "#0c0907"])
  pen.fill_rect(bin.left, rim, bin.width, floor - rim)
  shade(pen, plate_top, plate_bottom, ["#f0d58f", "#d2ab58", "#bd9444"])
  slab(pen, bin.left, plate_top, bin.width, plate_bottom - plate_top)
  line(pen, walls_of(bin), 1.5, "#8a6c35")
  if tarnish > 0.0 { paint_tarnish(pen, bin, tarnish) }
  if tally.chance is some(chance) { paint_band(pen, bin, chance) }
}

fn walls_of(bin: Bin) -> List<Point> {
  (left, right, bottom) = (bin.left - 0.5, bin.left + bin.width + 0.5, floor + 0.5)
  [
    Point { x: left, y: rim },
    Point { x: left, y: bottom },
    Point { x: right, y: bottom },
    Point { x: right, y: rim },
  ]
}

fn paint_tarnish(pen: Pen, bin: Bin, amount: F64) {
  pen.save()
  pen.global_alpha = amount
  line(pen, walls_of(bin), 2.0, "#5fc9a3")
  shade(pen, rim, floor, ["#12352b", "#1f5a48"])
  pen.fill_rect(bin.left, rim, bin.width, floor - rim)
  shade(pen, plate_top, plate_bottom, ["#9adcc0", "#62b898", "#55a587"])
  slab(pen, bin.left, plate_top, bin.width, plate_bottom - plate_top)

  pen.begin_path()
  pen.rect(bin.left, rim, bin.width, plate_bottom - rim)
  pen.clip()

  // The seed keeps a tray's blotches in the same places from one frame to the next.
  var rng = random.new(bin.left.to_int_clamped())
  for blotch in 0..(bin.width * 4.0).to_int_clamped() {
    center = Point {
      x: bin.left + rng.float() * bin.width,
      y: rim + rng.float() * (plate_bottom - rim),
    }

    color = if blotch % 3 == 0 { "rgb(20 50 30 / 0.14)" } else { "rgb(120 225 170 / 0.13)" }
    disc(pen, center, amount * (0.8 + 7.0 * rng.float().powi(4)), color)
  }

  pen.restore()
}

fn paint_band(pen: Pen, bin: Bin, chance: Chance) {
  trace_path(pen, bin.level(chance.high) + bin.level(chance.low).reversed())
  pen.fill_style = "rgb(120 170 255 / 0.26)"
  pen.fill()
}

// These go over the coins, so that a tall pile doesn't hide its range.
pub fn paint_limits(pen: Pen, bin: Bin, chance: Chance) {
  for limit in [chance.low, chance.high] {
    line(pen, bin.level(limit), 3.5, "#10203f")
    line(pen, bin.level(limit), 1.5, "#9cc4ff")
  }
}

pub fn engrave_plate(pen: Pen, bin: Bin, plate: Plate) {
  (x, room) = (bin.middle(), bin.width - 5.0)
  pen.font = "bold 18px {serif}"
  letter(pen, plate.name, Point { x, y: plate_top + 13.0 }, room, "#241603")
  pen.fill_style = "#17110a"
  slab(pen, x - min(room, 46.0) / 2.0, plate_top + 24.0, min(room, 46.0), 18.0)
  pen.font = "bold 12px {sans}"
  letter(pen, plate.count, Point { x, y: plate_top + 34.0 }, room - 2.0, "#fff3d6")
  pen.font = "11px {sans}"
  letter(pen, plate.range, Point { x, y: plate_top + 52.0 }, room, "#101a30")
}
