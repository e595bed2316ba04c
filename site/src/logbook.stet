// The logbook, which is a class's tries in order, and how it's read from saved text.
import json { Json }
import ./attempts { Attempt }
import ./coins { Batch }

// What couldn't be read: a number of tries, a part whose tries can't be counted, or all of it.
pub type Damage = tries(count: Int) | some_part | everything

// `damage` is what was found as the logbook was read, so it isn't saved.
pub data Logbook { all: List<Attempt> = [], damage: Damage? = none }
pub Logbook is Json { skip damage }

// Reads a saved logbook, and keeps every try in it that's whole.
pub fn read_logbook(text: Str) -> Logbook {
  // A list whose name is damaged decodes as an empty one, though its numbers are still there.
  if json.try_decode<Logbook>(text) is some(intact)
      and not (intact.all.is_empty() and text.bytes.any(byte => byte.is_digit())) {
    return intact
  }

  if listed_tries(text) is some(listed) { return read_each(listed) }

  found = read_each(braced_tries(text))
  if found.all.is_empty() { return Logbook { damage: :everything } }
  Logbook { ..found, damage: found.damage else :some_part }
}

fn read_each(tries: [Text]) -> Logbook {
  // No try goes missing without being counted, and there's no notice unless one has.
  claim match result.damage {
    some(:tries(count)) => count > 0 and result.all.size + count == tries.size
    else => result.damage is none and result.all.size == tries.size
  }

  all = tries.filter_map(text => json.try_decode<Attempt>(text))
  unread = tries.size - all.size
  Logbook { all, damage: if unread > 0 { :tries(unread) } else { none } }
}

fn listed_tries(text: Str) -> List<Text>? {
  saved = json.parse(text) catch _ { return none }
  (try saved.at("all").as_list()).map(item => item.json())
}

// A try has no braces inside it, so it can be found even where the JSON round it is broken.
fn braced_tries(text: Str) -> List<Text> {
  var pieces = List<Text>(), piece = ""
  for char in text.chars {
    if char == '{' { pieces.push(replace(edit piece, "")) }
    piece.push_char(char)
    if char == '}' { pieces.push(replace(edit piece, "")) }
  }

  pieces.push(piece)
  pieces.filter(found => found.contains(`"coins"`))
}

// Minting the same numbers a second time isn't a new try, unless their range is different.
pub fn Logbook.record(edit self, attempt: Attempt) {
  claim @all.has(attempt)
  claim @all.size
    == old @all.size + if old @all.any(other => other.is_same_try(attempt)) { 0 } else { 1 }

  // No earlier try loses its numbers, its range or its place.
  claim every at in 0..old @all.size { @all[at].is_same_try((old @all)[at]) }

  // Nor does any other try lose the batch that the page drew for it.
  claim every at, other in old @all { other.is_same_try(attempt) or @all[at] == other }

  if @number_of(attempt.batch()) is some(number) {
    @all[number - 1] = attempt
  } else {
    @all.push(attempt)
  }
}

// Gives a try its new seed, unless another tab has erased it.
pub fn Logbook.redraw(edit self, attempt: Attempt) {
  claim @all.has(attempt) == old @all.any(other => other.is_same_try(attempt))
  claim @all.size == old @all.size
  claim every at, other in old @all {
    @all[at] == other or (other.is_same_try(attempt) and @all[at] == attempt)
  }

  if @number_of(attempt.batch()) is some(number) { @all[number - 1] = attempt }
}

// Tries are numbered from 1.
pub fn Logbook.number_of(self, batch: Batch) -> Int? {
  claim (result is none) == every attempt in @all {
    attempt.coins != batch.coins or attempt.range() != batch.range
  }

  claim if result is some(number) {
    1 <= number <= @all.size
      and @all[number - 1].coins == batch.coins
      and @all[number - 1].range() == batch.range
  }

  @all.find_where(attempt => attempt.is_of(batch)).map(at => at + 1)
}

pub fn Logbook.batch_of(self, number: Int) -> Batch {
  require 1 <= number <= @all.size
  claim @all[number - 1].is_of(result)

  @all[number - 1].batch()
}

// Each of the other's tries is here too, in its own place.
pub spec fn Logbook.has_every_try_of(self, other: Logbook) -> Bool {
  other.all.size <= @all.size
    and every at in 0..other.all.size { @all[at].is_same_try(other.all[at]) }
}
