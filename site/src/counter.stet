// What's on the counter now: two batches, and the sorting that they're in.
import ./assay { Assay }
import ./coins { Coin, draw_like, read_numbers }
import ./example
import ./rolling { Run }
import ./sortings { Sorting }

pub type Side = invented | drawn

var batch = read_numbers(example.numbers).coins
var seed = 1
pub var sorting = Sorting.last_digit

pub live invented = Assay(@batch)
pub live drawn = Assay(draw_like(@batch, @seed))

// The coins roll the first time that each sorting is chosen. After that it shows at once.
var watched = Set<Sorting>()
var seconds_rolled = 0.0

// A new batch's verdict is held back until its coins have landed once.
pub var is_revealed = false

pub live is_rolling = not @watched.has(@sorting)

pub live run = Run {
  count: @invented.coins.size,
  time: if @is_rolling { @seconds_rolled } else { F64.infinity() },
}

pub fn mint(coins: [Coin]) {
  @batch = coins.list()
  @seed = Random.below(1_000_000_000)
  @sorting = :last_digit
  @watched = Set<Sorting>()
  @is_revealed = false
  @seconds_rolled = 0.0
}

pub fn sort_by(chosen: Sorting) {
  if chosen != @sorting { @seconds_rolled = 0.0 }
  @sorting = chosen
}

pub fn roll_again() {
  @watched.swap_remove(@sorting)
  @seconds_rolled = 0.0
}

pub fn finish_rolling() {
  @watched.add(@sorting)
  @is_revealed = true
}

task roll {
  run while @is_rolling

  if Window.matches_media("(prefers-reduced-motion: reduce)") { return finish_rolling() }
  var last_frame = await Window.next_frame()
  while not @run.is_over() {
    now = await Window.next_frame()

    // A hidden tab gets no frames, so a long gap counts as a short one.
    @seconds_rolled += min(now - last_frame, 250.0) / 1000.0
    last_frame = now
  }

  finish_rolling()
}
