// Where the trays, and the coins in them, are in the picture.
import ./assay { Tally }
import ./chance { expects_most_without_repeat }
import ./coins { Batch }
import ./sortings { Tray }

// The picture is this many units high. It's as wide as its canvas up to `widest`, and a larger
// canvas magnifies it. machine.css gives the canvas the same shape.
pub const height = 480.0
pub const widest = 580.0
pub const narrowest = 240.0

pub const rim = 158.0
pub const floor = 410.0

// A plate is taller by this much for a long name, and for each of the two figures that it stacks.
pub const long_name_extra = 34.0
pub const stacked_extra = 16.0

// On a narrower canvas, a chance range of three digits a side doesn't fit across a plate.
const narrowest_unstacked = 500.0

const margin = 8.0
const wall = 4.0
const largest_coin = 24.0

pub data Point { x: F64, y: F64 }

pub data PlateShape { has_long_name: Bool = false, is_stacked: Bool = false }

// The inside of one tray, which fills a row at a time from the bottom left.
pub data Bin {
  left: F64,
  width: F64,
  columns: Int,
  coin_size: F64,
  plate: PlateShape = PlateShape {},
}

// A taller plate takes its room from the tray above it.
pub fn Bin.bottom(self) -> F64 {
  floor
    - (if @plate.has_long_name { long_name_extra } else { 0.0 })
    - (if @plate.is_stacked { 2.0 * stacked_extra } else { 0.0 })
}

pub fn Bin.middle(self) -> F64 { @left + @width / 2.0 }

fn Bin.pitch(self) -> F64 { @width / F64(@columns) }

// The center of the coin that lands on top of `slot` others.
pub fn Bin.center_of(self, slot: Int) -> Point {
  Point {
    x: @left + (F64(slot % @columns) + 0.5) * @pitch(),
    y: @bottom() - (F64(slot / @columns) + 0.5) * @coin_size,
  }
}

pub fn Bin.slot_at(self, point: Point) -> Int? {
  column = try ((point.x - @left) / @pitch()).floor().to_int()
  row = try ((@bottom() - point.y) / @coin_size).floor().to_int()
  if 0 <= column < @columns and row >= 0 { row * @columns + column } else { none }
}

// The top edge of a pile of `count` coins, from left to right. It steps down where a row is partly
// full, so that a chance range is drawn to the very coin.
pub fn Bin.level(self, count: Int) -> List<Point> {
  lower = @bottom() - F64(count / @columns) * @coin_size
  right = Point { x: @left + @width, y: lower }
  if count % @columns == 0 { return [Point { x: @left, y: lower }, right] }

  (x, upper) = (@left + F64(count % @columns) * @pitch(), lower - @coin_size)
  [Point { x: @left, y: upper }, Point { x, y: upper }, Point { x, y: lower }, right]
}

fn Bin.holds(self, count: Int) -> Bool {
  @columns > 0 and F64(count.ceil_div(@columns)) * @coin_size <= @bottom() - rim
}

// Lays out one sorting's trays with the largest coins that fit. Both batches get the same layout,
// so that their piles can be compared by eye. `batch` may be either, as its digits don't count.
pub fn lay_out(width: F64, batch: Batch, tallies: [Tally], twins: [Tally]) -> List<Bin> {
  require width >= narrowest and tallies.size == twins.size

  needs = List.filled_by(tallies.size, at => max(room_for(tallies[at]), room_for(twins[at])))
  spans = tallies.map(tally => span_of(tally.pile.tray, batch))
  plate = PlateShape {
    has_long_name: tallies.any(tally => tally.pile.tray is :size(_)),
    is_stacked: width < narrowest_unstacked
      and tallies.any(tally => tally.pile.tray is :size(_) | :jump(_)),
  }

  var coin_size = largest_coin
  while not all_hold(bins_for(spans, width, coin_size, plate), needs) { coin_size *= 0.98 }

  bins_for(spans, width, coin_size, plate)
}

fn room_for(tally: Tally) -> Int { max(tally.count(), tally.chance?.high else 0) }

fn all_hold(bins: [Bin], needs: [Int]) -> Bool {
  for at, bin in bins {
    if not bin.holds(needs[at]) { return false }
  }

  true
}

// A wide tray makes its pile look small, so it's only for one that should get most of the coins.
fn span_of(tray: Tray, batch: Batch) -> F64 {
  if tray == :repeat(:no_repeat) and expects_most_without_repeat(batch) { 3.0 } else { 1.0 }
}

fn bins_for(spans: [F64], width: F64, coin_size: F64, plate: PlateShape) -> List<Bin> {
  unit = (width - 2.0 * margin) / spans.sum()
  var bins = List<Bin>(), edge = margin
  for span in spans {
    inside = unit * span - wall
    columns = (inside / coin_size).floor().to_int_clamped()
    bins.push(Bin { left: edge + wall / 2.0, width: inside, columns, coin_size, plate })
    edge += inside + wall
  }

  bins
}
