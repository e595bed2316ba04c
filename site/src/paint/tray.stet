// Paints one tray: its back, its chance range and the brass plate under it.
import browser
import math { pi }
import random
import ../assay { Tally }
import ../cabinet { Bin, Point, height, long_name_extra, rim, stacked_extra }
import ../chance { Chance }
import ../plates { Plate }
import ./pen { Pen, disc, letter, letter_lines, line, sans, serif, shade, slab, trace_path }

const plate_bottom = height - 8.0
const name_ink = "#241603"

// A name's digits are hard to read if they're squeezed any closer than this.
const narrowest_digit = 7.0

fn plate_top(bin: Bin) -> F64 { bin.bottom() + 2.0 }

// `tarnish` runs from 0 for bright brass to 1 for green.
pub fn paint_tray(pen: Pen, bin: Bin, tally: Tally, tarnish: F64) {
  shade(pen, rim, bin.bottom(), ["#17120e", "#0c0907"])
  pen.fill_rect(bin.left, rim, bin.width, bin.bottom() - rim)
  shade(pen, plate_top(bin), plate_bottom, ["#f0d58f", "#d2ab58", "#bd9444"])
  slab(pen, bin.left, plate_top(bin), bin.width, plate_bottom - plate_top(bin))
  line(pen, walls_of(bin), 1.5, "#8a6c35")
  if tarnish > 0.0 { paint_tarnish(pen, bin, tarnish) }
  if tally.chance is some(chance) { paint_band(pen, bin, chance) }
}

fn walls_of(bin: Bin) -> List<Point> {
  (left, right, bottom) = (bin.left - 0.5, bin.left + bin.width + 0.5, bin.bottom() + 0.5)
  [
    Point { x: left, y: rim },
    Point { x: left, y: bottom },
    Point { x: right, y: bottom },
    Point { x: right, y: rim },
  ]
}

fn paint_tarnish(pen: Pen, bin: Bin, amount: F64) {
  pen.save()
  pen.global_alpha = amount
  line(pen, walls_of(bin), 2.0, "#5fc9a3")
  shade(pen, rim, bin.bottom(), ["#12352b", "#1f5a48"])
  pen.fill_rect(bin.left, rim, bin.width, bin.bottom() - rim)
  shade(pen, plate_top(bin), plate_bottom, ["#9adcc0", "#62b898", "#55a587"])
  slab(pen, bin.left, plate_top(bin), bin.width, plate_bottom - plate_top(bin))

  pen.begin_path()
  pen.rect(bin.left, rim, bin.width, plate_bottom - rim)
  pen.clip()

  // The seed keeps a tray's blotches in the same places from one frame to the next.
  var rng = random.new(bin.left.to_int_clamped())
  for blotch in 0..(bin.width * 4.0).to_int_clamped() {
    center = Point {
      x: bin.left + rng.float() * bin.width,
      y: rim + rng.float() * (plate_bottom - rim),
    }

    color = if blotch % 3 == 0 { "rgb(20 50 30 / 0.14)" } else { "rgb(120 225 170 / 0.13)" }
    disc(pen, center, amount * (0.8 + 7.0 * rng.float().powi(4)), color)
  }

  pen.restore()
}

fn paint_band(pen: Pen, bin: Bin, chance: Chance) {
  trace_path(pen, bin.level(chance.high) + bin.level(chance.low).reversed())
  pen.fill_style = "rgb(120 170 255 / 0.26)"
  pen.fill()
}

// These go over the coins, so that a tall pile doesn't hide its range.
pub fn paint_limits(pen: Pen, bin: Bin, chance: Chance) {
  for limit in [chance.low, chance.high] {
    line(pen, bin.level(limit), 3.5, "#10203f")
    line(pen, bin.level(limit), 1.5, "#9cc4ff")
  }
}

pub fn engrave_plate(pen: Pen, bin: Bin, plate: Plate) {
  name_height = if bin.plate.has_long_name { 24.0 + long_name_extra } else { 24.0 }
  center = Point { x: bin.middle(), y: plate_top(bin) + name_height / 2.0 + 1.0 }
  if bin.plate.has_long_name {
    engrave_long_name(pen, plate, center, bin.width - 2.0, name_height - 4.0)
  } else {
    pen.font = "bold 18px {serif}"
    letter(pen, plate.name.across(), center, bin.width - 5.0, name_ink)
  }

  top = plate_top(bin) + name_height
  if bin.plate.is_stacked {
    stack_figures(pen, bin, plate, top)
  } else {
    engrave_figures(pen, bin, plate, top)
  }
}

// "700 to 799" gets a line for each word. Longer numbers may have to be turned on their side.
fn engrave_long_name(pen: Pen, plate: Plate, center: Point, across: F64, down: F64) {
  words = plate.name_down()
  if words.all(word => F64(word.size) * narrowest_digit <= across) {
    pen.font = "bold 15px {serif}"
    return letter_lines(pen, words, center, 16.0, across, name_ink)
  }

  pen.save()
  pen.translate(center.x, center.y)
  pen.rotate(-pi / 2.0)
  pen.translate(-center.x, 1.0 - center.y)
  pen.font = "bold 13px {serif}"
  letter_lines(pen, plate.name_sideways(), center, min(across / 2.0, 14.0), down, name_ink)
  pen.restore()
}

fn engrave_figures(pen: Pen, bin: Bin, plate: Plate, top: F64) {
  (x, room) = (bin.middle(), bin.width - 5.0)
  pen.fill_style = "#17110a"
  slab(pen, x - min(room, 46.0) / 2.0, top, min(room, 46.0), 18.0)
  pen.font = "bold 12px {sans}"
  letter(pen, plate.count_across(), Point { x, y: top + 10.0 }, room - 2.0, "#fff3d6")
  pen.font = "11px {sans}"
  letter(pen, plate.limits_across(), Point { x, y: top + 28.0 }, room, "#101a30")
}

// Any arrow goes over the count, and the chance range reads downward.
fn stack_figures(pen: Pen, bin: Bin, plate: Plate, top: F64) {
  (x, room) = (bin.middle(), bin.width - 2.0)
  pen.fill_style = "#17110a"
  slab(pen, x - room / 2.0, top, room, 29.0)
  pen.font = "bold 12px {sans}"
  letter_lines(pen, plate.count_down(), Point { x, y: top + 15.0 }, 12.0, room - 1.0, "#fff3d6")
  pen.font = "11px {sans}"
  letter_lines(pen, plate.limits_down(), Point { x, y: top + 49.0 }, 11.0, room, "#101a30")
}
