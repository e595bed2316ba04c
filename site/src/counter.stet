// What's on the counter now: two batches, and the sorting that they're in.
import storage
import ./assay { Assay }
import ./attempts { Attempt }
import ./coins { Batch, draw_like, read_numbers }
import ./example
import ./logbook { Logbook, read_logbook }
import ./progress { progress_between, try_before }
import ./rolling { Run }
import ./sortings { Sorting }
import ./tab_logbook { TabLogbook }

pub type Side = invented | drawn

pub const example_attempt = Attempt {
  coins: read_numbers(example.numbers).coins,
  seed: 1,
  from: "000",
  to: "999",
}

const saved_key = "attempts"

// A slot whose save has failed holds on to that value, and stops following storage. So one slot
// only writes, and another with the same key only reads.
live writer = storage.slot(saved_key, Logbook {}, from_text: text => read_logbook(text))

live reader = storage.slot(
  saved_key,
  Logbook {},
  from_text: text => read_logbook(text),
  on.outside_change: look_at_storage(),
)

var tab = TabLogbook(@reader.value)
pub live logbook = @tab.logbook
pub live has_failed_to_save = @tab.has_unsaved()

// A tab that was frozen may not have heard of the latest save or erase.
fn look_at_storage() {
  @reader.read_again()
  @tab.catch_up(@reader.value)
}

// app.stet lets this write to storage, so it should do nothing else.
fn save_logbook() { @writer.set(@tab.logbook) }

// When a save replaces text that wasn't fully read, the slot keeps a copy of it, under a key such
// as "attempts.unread".
fn keys_of_copies() -> List<Text> {
  Storage.keys(:local).filter(key => key.starts_with("{saved_key}."))
}

var has_copies = not keys_of_copies().is_empty()
live other_tabs = storage.watch(saved_key, on.outside_change: look_for_copies())

fn look_for_copies() { @has_copies = not keys_of_copies().is_empty() }

pub live has_something_to_erase = @logbook != Logbook {} or @has_copies

var shown: Attempt = @logbook.all.last() else example_attempt
pub var sorting = Sorting.last_digit

pub live invented = Assay(@shown.batch())
pub live range = @invented.batch.range
pub live drawn = Assay(draw_like(@shown.batch(), @shown.seed))

pub live earlier_try = try_before(@invented.batch, @logbook, example_attempt.batch())

pub live progress = if @earlier_try is some(earlier) {
  progress_between(Assay(earlier.batch), @invented)
} else {
  none
}

// The coins roll the first time that each sorting is chosen. After that it shows at once.
var watched = Set<Sorting>()
var seconds_rolled = 0.0

// A new batch's verdict is held back until its coins have landed once.
pub var is_revealed = false

pub live is_rolling = not @watched.has(@sorting)

pub live run = Run {
  count: @invented.batch.coins.size,
  time: if @is_rolling { @seconds_rolled } else { F64.infinity() },
}

pub fn name_of(batch: Batch) -> Text {
  if example_attempt.is_of(batch) { return "Example class" }
  if @logbook.number_of(batch) is some(number) { "Try {number}" } else { "Unsaved try" }
}

pub fn is_in_logbook(batch: Batch) -> Bool {
  example_attempt.is_of(batch) or @logbook.number_of(batch) is not none
}

pub fn mint(batch: Batch) {
  attempt = Attempt(batch, new_seed())
  if not example_attempt.is_of(batch) {
    look_at_storage()
    @tab.record(attempt)
    save_logbook()
  }

  @sorting = :last_digit
  show(attempt)
}

pub fn draw_again() {
  attempt = Attempt { ..@shown, seed: new_seed() }
  look_at_storage()
  if @logbook.number_of(attempt.batch()) is not none {
    @tab.redraw(attempt)
    save_logbook()
  }

  show(attempt)
}

pub fn new_seed() -> Int { Random.below(1_000_000_000) }

pub fn erase_logbook() {
  // Full storage may refuse an empty logbook, but it never refuses to remove one.
  for key in keys_of_copies() + [saved_key] { _ = Storage.set(:local, key, none) }

  // The slot holds on to what it failed to save, and says so, until it's given something else.
  if @writer.has_failed { @writer.set(Logbook {}) }
  @tab = TabLogbook(Logbook {})
  look_for_copies()
  show(example_attempt)
}

pub fn show(attempt: Attempt) {
  @shown = attempt
  if not @sorting.applies_to(attempt.range()) { @sorting = :last_digit }
  @watched = Set<Sorting>()
  @is_revealed = false
  @seconds_rolled = 0.0
}

pub fn sort_by(chosen: Sorting) {
  if chosen != @sorting { @seconds_rolled = 0.0 }
  @sorting = chosen
}

pub fn roll_again() {
  @watched.swap_remove(@sorting)
  @seconds_rolled = 0.0
}

pub fn finish_rolling() {
  @watched.add(@sorting)
  @is_revealed = true
}

task roll {
  run while @is_rolling

  if Window.matches_media("(prefers-reduced-motion: reduce)") { return finish_rolling() }
  var last_frame = await Window.next_frame()
  while not @run.is_over() {
    now = await Window.next_frame()

    // A hidden tab gets no frames, so a long gap counts as a short one.
    @seconds_rolled += min(now - last_frame, 250.0) / 1000.0
    last_frame = now
  }

  finish_rolling()
}
