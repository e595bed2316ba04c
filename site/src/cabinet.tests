import ./assay { Assay }
import ./batches { batch_of, range_of }
import ./coins { draw_like }
import ./ranges { Range }
import ./sortings { Sorting }

const three_wide = Bin { left: 10.0, width: 60.0, columns: 3, coin_size: 18.0 }

test "coins fill a tray a row at a time" {
  expect three_wide.center_of(0) == Point { x: 20.0, y: floor - 9.0 }
  expect three_wide.center_of(5) == Point { x: 60.0, y: floor - 27.0 }
}

test "a point finds the coin that's drawn there" (slot: u8) {
  expect three_wide.slot_at(three_wide.center_of(slot)) == Int(slot)
  expect three_wide.slot_at(Point { x: 71.0, y: floor - 1.0 }) is none
  expect three_wide.slot_at(Point { x: 20.0, y: floor + 1.0 }) is none
}

fn is_under(point: Point, level: [Point]) -> Bool {
  edge = level.last_where(corner => corner.x <= point.x) else panic("it's outside the tray")
  point.y > edge.y
}

test "a level has just that many coins under it" {
  count = each(0..8)
  for slot in 0..12 {
    expect is_under(three_wide.center_of(slot), three_wide.level(count)) == (slot < count)
  }
}

test "every coin fits in its tray, even if a thousand land in one on a small phone" {
  (width, count, sorting) = (each(narrowest, 358.0, widest), each(1, 200, 1000), each(Sorting.all))
  range: Range? = if sorting.applies_to(none) { none } else { range_of("0", "999999") }
  batch = batch_of(each("777 ", "123456 ").repeat(count), range: range)
  drawn = draw_like(batch, 1)
  tallies = Assay(batch).tallies_for(sorting)
  twins = Assay(drawn).tallies_for(sorting)
  bins = lay_out(width, batch, tallies, twins)
  expect bins == lay_out(width, drawn, twins, tallies)

  for at, bin in bins {
    expect bin.left > 0.0 and bin.left + bin.width < (bins.get(at + 1)?.left else width)
    expect bin.coin_size <= bin.pitch()
    for slot in 0..max(tallies[at].count(), twins[at].count()) {
      center = bin.center_of(slot)
      expect rim < center.y < floor and bin.left < center.x < bin.left + bin.width
    }
  }
}

// Chance expects 1 + 2 × 0.9 + 2 × 0.72 + 0.504 + 5 × 0.1512 of these 11 to have no repeat.
const exactly_half = "1 11 11 111 111 1111 111111 111111 111111 111111 111111 "

test "No repeat is wide just when chance expects over half of the coins there, in any size of batch" {
  (numbers, is_wide): (Text, Bool) = each(
    ("1 ", true),
    ("777 ", true),
    ("7777 ", true),
    ("12345 ", false),
    ("123456 ", false),
    (exactly_half, false),
    ("{exactly_half} 1111 ", true),
  )
  batch = batch_of(numbers.repeat(each(1, 80)))
  tallies = Assay(batch).tallies_for(:repeats)
  widths = lay_out(widest, batch, tallies, tallies).map(bin => bin.width)
  expect widths == if is_wide { [278.0, 90.0, 90.0, 90.0] } else { [137.0, 137.0, 137.0, 137.0] }
}

test "with a range, that goes by the range's numbers, and not by how the class wrote its own" {
  (from, to, is_wide) = each(("10", "12", true), ("10", "11", false), ("0", "999999", false))
  batch = batch_of(each("10", "000010"), range: range_of(from, to))
  tallies = Assay(batch).tallies_for(:repeats)
  expect lay_out(widest, batch, tallies, tallies)[0].width == if is_wide { 278.0 } else { 137.0 }
}
