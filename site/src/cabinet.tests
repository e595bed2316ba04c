import ./assay { Assay }
import ./coins { draw_like, read_numbers }
import ./sortings { Sorting }

const three_wide = Bin { left: 10.0, width: 60.0, columns: 3, coin_size: 18.0 }

test "coins fill a tray a row at a time" {
  expect three_wide.center_of(0) == Point { x: 20.0, y: floor - 9.0 }
  expect three_wide.center_of(5) == Point { x: 60.0, y: floor - 27.0 }
}

test "a point finds the coin that's drawn there" (slot: u8) {
  expect three_wide.slot_at(three_wide.center_of(slot)) == Int(slot)
  expect three_wide.slot_at(Point { x: 71.0, y: floor - 1.0 }) is none
  expect three_wide.slot_at(Point { x: 20.0, y: floor + 1.0 }) is none
}

fn is_under(point: Point, level: [Point]) -> Bool {
  edge = level.last_where(corner => corner.x <= point.x) else panic("it's outside the tray")
  point.y > edge.y
}

test "a level has just that many coins under it" {
  count = each(0..8)
  for slot in 0..12 {
    expect is_under(three_wide.center_of(slot), three_wide.level(count)) == (slot < count)
  }
}

test "every coin fits in its tray, even if a thousand land in one on a small phone" {
  (width, count, sorting) = (each(narrowest, 358.0, widest), each(1, 200, 1000), each(Sorting.all))
  batch = read_numbers("777 ".repeat(count)).coins
  tallies = Assay(batch).tallies_for(sorting)
  twins = Assay(draw_like(batch, 1)).tallies_for(sorting)
  bins = lay_out(width, tallies, twins)
  expect bins == lay_out(width, twins, tallies)

  for at, bin in bins {
    expect bin.left > 0.0 and bin.left + bin.width < (bins.get(at + 1)?.left else width)
    expect bin.coin_size <= bin.pitch()
    for slot in 0..max(tallies[at].count(), twins[at].count()) {
      center = bin.center_of(slot)
      expect rim < center.y < floor and bin.left < center.x < bin.left + bin.width
    }
  }
}
