// Keeps the logbook in the browser's storage, which this tab shares with any others.
import storage
import ./attempts { Attempt }
import ./logbook { Logbook, read_logbook }
import ./tab_logbook { TabLogbook }

const saved_key = "attempts"

// A slot whose save has failed holds on to that value, and stops following storage. So one slot
// only writes, and another with the same key only reads.
live writer = storage.slot(saved_key, Logbook {}, from_text: text => read_logbook(text))

live reader = storage.slot(
  saved_key,
  Logbook {},
  from_text: text => read_logbook(text),
  on.outside_change: @tab.catch_up(read_stored()),
)

var tab: TabLogbook = TabLogbook(@reader.value)
pub live logbook = @tab.logbook
pub live has_failed_to_save = @tab.has_unsaved()

// A tab that was frozen may not have heard of the latest save or erase.
fn read_stored() -> Logbook {
  @reader.read_again()
  @reader.value
}

pub fn record(attempt: Attempt) { save(attempt, next => next.record(attempt)) }
pub fn redraw(attempt: Attempt) { save(attempt, next => next.redraw(attempt)) }

// Makes the change to what's stored now, and saves that if it has the try. So a redraw of the
// example or of an erased try saves nothing.
fn save(attempt: Attempt, change: pure fn(edit TabLogbook)) {
  // This is a local, since app.stet's claim can't follow a value through a var.
  var next = copy @tab
  next.catch_up(read_stored())
  change(edit next)
  @tab = next
  if next.logbook.all.has(attempt) { write(next.logbook) }
}

// app.stet lets this write to storage, so it should do nothing else.
fn write(next: Logbook) { @writer.set(next) }

// When a save replaces text that wasn't fully read, the slot keeps a copy of it, under a key such
// as "attempts.unread".
fn keys_of_copies() -> List<Text> {
  Storage.keys(:local).filter(key => key.starts_with("{saved_key}."))
}

var has_copies = not keys_of_copies().is_empty()
live other_tabs = storage.watch(saved_key, on.outside_change: look_for_copies())

fn look_for_copies() { @has_copies = not keys_of_copies().is_empty() }

pub live has_something_to_erase = @logbook != Logbook {} or @has_copies

pub fn erase() {
  // Full storage may refuse an empty logbook, but it never refuses to remove one.
  for key in keys_of_copies() + [saved_key] { _ = Storage.set(:local, key, none) }

  // The slot holds on to what it failed to save, and says so, until it's given something else.
  if @writer.has_failed { @writer.set(Logbook {}) }
  @tab = TabLogbook(Logbook {})
  look_for_copies()
}
