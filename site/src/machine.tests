// These tests read the canvas back. The example's counts were made apart from the page.
import json
import test_tabs { BrowserTab, TestColor, css, wait }
import ./attempts { Attempt }
import ./batches { batch_of, range_of, six_digit_numbers }
import ./cabinet { Bin, Point }
import ./coins { Batch, draw_like }
import ./example
import ./logbook { Logbook }
import ./paint/coin { Metal }
import ./sortings { Sorting }
import ./visits { choose_sorting, mint_numbers, open_rolling_page, open_still_page }

with test_tabs

fn canvas() -> Text { css(".invented canvas") }

fn example_bins(tab: BrowserTab, sorting: Sorting) -> List<Bin> {
  bins_of(batch_of(example.numbers, range: range_of("000", "999")), tab, sorting)
}

// The trays of a batch whose twin was drawn from seed 1, as the example's is.
fn bins_of(batch: Batch, tab: BrowserTab, sorting: Sorting) -> List<Bin> {
  width = min(tab.bounding_box(canvas()).width, cabinet.widest)
  cabinet.lay_out(
    width,
    batch,
    Assay(batch).tallies_for(sorting),
    Assay(draw_like(batch, 1)).tallies_for(sorting),
  )
}

fn color_at(tab: BrowserTab, point: Point) -> TestColor {
  scale = tab.bounding_box(canvas()).height / cabinet.height
  tab.color_at(canvas(), point.x * scale, point.y * scale)
}

fn point_at(tab: BrowserTab, point: Point) {
  scale = tab.bounding_box(canvas()).height / cabinet.height
  tab.point_at(canvas(), point.x * scale, point.y * scale)
}

// This looks just above the coin's digits.
fn metal_at(tab: BrowserTab, bin: Bin, slot: Int) -> Metal? {
  center = bin.center_of(slot)
  color = color_at(tab, Point { ..center, y: center.y - 0.28 * bin.coin_size })
  if color.r > 180 and color.b < 120 { return :gold }
  if color.r < 150 and color.g > 200 { return :tarnished }
  none
}

fn has_coin(tab: BrowserTab, bin: Bin, slot: Int) -> Bool { metal_at(tab, bin, slot) is not none }

fn expect_piles(tab: BrowserTab, bins: [Bin], counts: [Int]) {
  expect bins.size == counts.size
  for at, bin in bins {
    expect counts[at] == 0 or has_coin(tab, bin, counts[at] - 1)
    expect not has_coin(tab, bin, counts[at])
  }
}

fn green_plates(tab: BrowserTab, bins: [Bin]) -> List<Int> {
  List.filled_by(bins.size, at => at).filter(at => {
    color = color_at(tab, Point { x: bins[at].left + 2.0, y: bins[at].bottom() + 6.0 })
    color.g > color.r
  })
}

test "each sorting draws its piles, and tarnishes just the trays beyond their range" {
  set_time_limit(120s)
  tab = open_still_page(width: each(1280, 390))
  (title, sorting, counts, tarnished): (Str, Sorting, List<Int>, List<Int>) = each(
    ("Last digit", :last_digit, [1, 16, 14, 34, 20, 6, 14, 49, 23, 23], [0, 5, 7]),
    ("Repeated digits", :repeats, [190, 6, 4, 0], [0, 2]),
    ("Steps between neighbors", :steps, [1, 12, 15, 5, 6, 1, 53, 18, 36, 31, 22], [3, 4, 5, 6, 8]),
    ("Size", :size, [2, 22, 20, 23, 21, 20, 22, 25, 24, 21], [0]),
    ("Jumps", :jumps, [1, 0, 7, 23, 48, 46, 27, 25, 18, 5, 0], [1, 2, 4, 5]),
  )
  choose_sorting(tab, title)
  bins = example_bins(tab, sorting)
  expect_piles(tab, bins, counts)
  expect green_plates(tab, bins) == tarnished
}

test "with six-digit numbers, 30 coins with no repeat stand higher than 9 triples" {
  set_time_limit(120s)
  batch = batch_of(six_digit_numbers())
  tab = open_still_page()
  tab.store(:local, "attempts", json.encode(Logbook {
    all: [Attempt { coins: batch.coins, seed: 1 }],
  }))

  tab.reload()
  choose_sorting(tab, "Repeated digits")
  bins = bins_of(batch, tab, :repeats)
  expect_piles(tab, bins, [30, 45, 16, 9])
  expect bins[0].center_of(29).y < bins[3].center_of(8).y
}

test "the band covers the room for the 9th coin to the 35th" {
  tab = open_still_page()
  bin = example_bins(tab, :last_digit)[0]
  is_blue = [7, 8, 34, 35].map(slot => {
    color = color_at(tab, bin.center_of(slot))
    color.b > color.g
  })

  expect is_blue == [false, true, true, false]
}

test "a range's two limits are drawn over a pile that hides its band" {
  tab = open_still_page()
  bin = example_bins(tab, :last_digit)[7]
  under_a_line = List.filled_by(49, slot => slot).filter(slot => {
    center = bin.center_of(slot)
    color = color_at(tab, Point { ..center, y: center.y - bin.coin_size / 2.0 })
    color.b > 230 and color.r < 180
  })

  // The tray is three coins wide, so these are the tops of a pile of 8 and a pile of 35.
  expect under_a_line == [5, 6, 7, 32, 33, 34]
}

test "a coin bears its own digits" {
  tab = open_still_page()
  mint_numbers(tab, "1 888888")
  batch = batch_of("1 888888")
  tallies = Assay(batch).tallies_for(:last_digit)
  bins = cabinet.lay_out(cabinet.widest, batch, tallies, tallies)

  // Only the long number has ink near the edge of its coin.
  has_ink = [bins[1], bins[8]].map(bin => {
    center = bin.center_of(0)
    [5.0, 6.0, 7.0].any(offset => color_at(tab, Point { ..center, x: center.x + offset }).r < 180)
  })

  expect has_ink == [false, true]
}

// Whether each of a plate's three lines stands out from what's behind it. lettering.tests reads
// them.
fn inked_lines(tab: BrowserTab, bin: Bin) -> List<Bool> {
  [15.0, 36.0, 54.0].map(depth => {
    greens = List.filled_by(10, at => {
      color_at(tab, Point { x: bin.middle() + F64(at - 5), y: cabinet.floor + depth }).g
    })

    greens.any(green => greens.any(other => green - other > 60))
  })
}

test "a plate's lines can be seen on brass and on tarnish, and an unjudged one has no third" {
  tab = open_still_page()
  choose_sorting(tab, "Steps between neighbors")
  bins = example_bins(tab, :steps)
  expect inked_lines(tab, bins[0]) == [true, true, false]
  expect inked_lines(tab, bins[1]) == [true, true, true]
  expect inked_lines(tab, bins[6]) == [true, true, true]
}

test "only the coins above the range turn green" {
  tab = open_still_page()
  bin = example_bins(tab, :last_digit)[7]
  expect metal_at(tab, bin, 34) == :gold and metal_at(tab, bin, 35) == :tarnished
}

test "the trays start empty, fill as the coins roll, and tarnish at the end" {
  tab = open_rolling_page()
  bins = example_bins(tab, :last_digit)
  expect_piles(tab, bins, List.filled(10, 0))
  wait(5s)
  expect has_coin(tab, bins[7], 0) and green_plates(tab, bins).is_empty()
  wait(5s)
  expect tab.is_visible("Roll again")
  expect_piles(tab, bins, [1, 16, 14, 34, 20, 6, 14, 49, 23, 23])
  expect green_plates(tab, bins) == [0, 5, 7]
}

test "no coin is lost when a roll is interrupted, begun again and skipped" {
  tab = open_rolling_page()
  wait(3s)
  choose_sorting(tab, "Repeated digits")
  wait(400ms)
  bins = example_bins(tab, :repeats)
  expect_piles(tab, bins, [0, 0, 0, 0])
  tab.click("Skip to the end")
  tab.click("Roll again")
  wait(400ms)
  expect_piles(tab, bins, [0, 0, 0, 0])
  tab.click("Skip to the end")
  expect_piles(tab, bins, [190, 6, 4, 0])
}

test "a sorting that has been watched doesn't roll a second time" {
  tab = open_rolling_page()
  tab.click("Skip to the end")
  choose_sorting(tab, "Repeated digits")
  expect tab.is_visible("Skip to the end")
  choose_sorting(tab, "Last digit")
  expect tab.is_visible("Roll again")
}

test "pointing at a coin shows it close up, until the pointer leaves" {
  tab = open_still_page(width: each(1600, 390))
  bins = example_bins(tab, :last_digit)
  point_at(tab, bins[0].center_of(0))
  expect tab.texts(css(".loupe :is(span, strong)")) == [
    "420",
    "Coin 161 of 200, after 369",
    "Ends on 0 · No repeat · Step of +1 · 400 to 499 · Jump of 1",
  ]
  point_at(tab, bins[0].center_of(1))
  expect tab.count(css(".loupe")) == 0
  point_at(tab, bins[7].center_of(4))
  expect tab.texts(css(".loupe .coin")) == ["837"]
  tab.hover(css("h1"))
  expect tab.count(css(".loupe")) == 0
}

test "the coin under the loupe is ringed in its tray" {
  tab = open_still_page()
  bins = example_bins(tab, :last_digit)
  tab.press_in(canvas(), "right")
  expect tab.texts(css(".loupe .coin")) == ["372"]
  ringed = List.filled_by(bins.size, at => at).filter(at => {
    center = bins[at].center_of(0)
    color = color_at(tab, Point { ..center, y: center.y - bins[at].coin_size / 2.0 - 2.0 })
    color.r > 240 and color.g < 140
  })

  expect ringed == [2]
}

test "a tapped coin stays under the loupe after the finger lifts" {
  tab = open_still_page(width: 390)
  center = example_bins(tab, :last_digit)[0].center_of(0)
  tab.finger_down(canvas(), center.x, center.y)
  tab.finger_up()
  expect tab.texts(css(".loupe .coin")) == ["420"]
}

test "the page's canvas has its own batch, with the counts that the ledger gives" {
  tab = open_still_page()
  counts = tab.texts(css("tbody tr > :nth-child(5)")).filter_map(cell => cell.to_int())
  scale = tab.bounding_box(canvas()).height / cabinet.height
  for at, bin in example_bins(tab, :last_digit) {
    is_silver = [counts[at] - 1, counts[at]].map(slot => {
      center = bin.center_of(slot)
      color = tab.color_at(
        css(".drawn canvas"),
        center.x * scale,
        (center.y - 0.28 * bin.coin_size) * scale,
      )
      color.r > 180 and color.b > 180
    })

    expect is_silver == [true, false]
  }
}

test "the loupe is put away when another batch comes" {
  tab = open_still_page()
  tab.type("The class's numbers", "1 2 3")
  point_at(tab, example_bins(tab, :last_digit)[2].center_of(0))
  expect tab.texts(css(".loupe .coin")) == ["372"]
  tab.press_in("Mint the coins", "enter")
  expect tab.count(css(".loupe")) == 0
}
