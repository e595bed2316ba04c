// What's on the counter now: two batches, and the sorting that they're in.
import ./assay { Assay }
import ./attempts { Attempt }
import ./coins { Batch, draw_like }
import ./example { is_example }
import ./keeper
import ./progress { number_to_compare_with, report_progress }
import ./rolling { Run }
import ./sortings { Sorting }

pub type Side = invented | drawn

var shown: Attempt = keeper.logbook.all.last() else example.attempt
pub var sorting = Sorting.last_digit

pub live invented = Assay(@shown.batch())
pub live range = @invented.batch.range
pub live drawn = Assay(draw_like(@shown.batch(), @shown.seed))

// These two stay the same through most saves, which spares assaying the earlier try again.
live earlier_number = number_to_compare_with(@invented.batch, keeper.logbook)
live earlier_batch = @earlier_number.map(number => keeper.logbook.batch_of(number))

pub live progress_report = if @earlier_number is some(number) and @earlier_batch is some(batch) {
  report_progress(number, batch, @invented)
} else {
  none
}

// The coins roll the first time that each sorting is chosen. After that it shows at once.
var watched = Set<Sorting>()
var seconds_rolled = 0.0

// A new batch's verdict is held back until its coins have landed once.
pub var is_revealed = false

pub live is_rolling = not @watched.has(@sorting)

pub live run = Run {
  count: @invented.batch.coins.size,
  time: if @is_rolling { @seconds_rolled } else { F64.infinity() },
}

pub fn name_of(batch: Batch) -> Text {
  if is_example(batch) { return "Example class" }
  if keeper.logbook.number_of(batch) is some(number) { "Try {number}" } else { "Unsaved try" }
}

pub fn is_in_logbook(batch: Batch) -> Bool {
  is_example(batch) or keeper.logbook.number_of(batch) is not none
}

pub fn mint(batch: Batch) {
  attempt = Attempt(batch, new_seed())
  if not is_example(batch) { keeper.record(attempt) }
  @sorting = :last_digit
  show(attempt)
}

pub fn draw_again() {
  attempt = Attempt { ..@shown, seed: new_seed() }
  keeper.redraw(attempt)
  show(attempt)
}

pub fn new_seed() -> Int { Random.below(1_000_000_000) }

pub fn show(attempt: Attempt) {
  @shown = attempt
  if not @sorting.applies_to(attempt.range()) { @sorting = :last_digit }
  @watched = Set<Sorting>()
  @is_revealed = false
  @seconds_rolled = 0.0
}

pub fn sort_by(chosen: Sorting) {
  if chosen != @sorting { @seconds_rolled = 0.0 }
  @sorting = chosen
}

pub fn roll_again() {
  @watched.swap_remove(@sorting)
  @seconds_rolled = 0.0
}

pub fn finish_rolling() {
  @watched.add(@sorting)
  @is_revealed = true
}

task roll {
  run while @is_rolling

  if Window.matches_media("(prefers-reduced-motion: reduce)") { return finish_rolling() }
  var last_frame = await Window.next_frame()
  while not @run.is_over() {
    now = await Window.next_frame()

    // A hidden tab gets no frames, so a long gap counts as a short one.
    @seconds_rolled += min(now - last_frame, 250.0) / 1000.0
    last_frame = now
  }

  finish_rolling()
}
