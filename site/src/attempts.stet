// The record of a class's tries at fooling the counter.
import json { Json }
import ./coins { Batch, Coin }

// `seed` is the one that the page's batch was drawn from.
pub data Attempt { coins: List<Coin>, seed: Int }
pub Attempt is Json

pub fn Attempt.batch(self) -> Batch { Batch { coins: @coins } }

// What couldn't be read: a number of tries, a part whose tries can't be counted, or all of it.
pub type Damage = tries(count: Int) | some_part | everything

// `damage` is what was found as the record was read, so it isn't saved.
pub data Attempts { all: List<Attempt> = [], damage: Damage? = none }
pub Attempts is Json { skip damage }

// Reads a saved record, and keeps every try in it that's whole.
pub fn read_attempts(text: Str) -> Attempts {
  // A list whose name is damaged decodes as an empty one, though its numbers are still there.
  if json.try_decode<Attempts>(text) is some(intact)
      and not (intact.all.is_empty() and text.bytes.any(byte => byte.is_digit())) {
    return intact
  }

  if listed_tries(text) is some(listed) { return read_each(listed) }

  found = read_each(braced_tries(text))
  if found.all.is_empty() { return Attempts { damage: :everything } }
  Attempts { ..found, damage: found.damage else :some_part }
}

fn read_each(tries: [Text]) -> Attempts {
  // No try goes missing without being counted, and there's no notice unless one has.
  claim match result.damage {
    some(:tries(count)) => count > 0 and result.all.size + count == tries.size
    else => result.damage is none and result.all.size == tries.size
  }

  all = tries.filter_map(text => json.try_decode<Attempt>(text))
  unread = tries.size - all.size
  Attempts { all, damage: if unread > 0 { :tries(unread) } else { none } }
}

fn listed_tries(text: Str) -> List<Text>? {
  saved = json.parse(text) catch _ { return none }
  (try saved.at("all").as_list()).map(item => item.json())
}

// A try has no braces inside it, so it can be found even where the JSON round it is broken.
fn braced_tries(text: Str) -> List<Text> {
  var pieces = List<Text>(), piece = ""
  for char in text.chars {
    if char == '{' { pieces.push(replace(edit piece, "")) }
    piece.push_char(char)
    if char == '}' { pieces.push(replace(edit piece, "")) }
  }

  pieces.push(piece)
  pieces.filter(found => found.contains(`"coins"`))
}

// Minting the same numbers a second time isn't a new try.
pub fn Attempts.record(edit self, attempt: Attempt) {
  claim @all.has(attempt)
  claim @all.size
    == old @all.size + if old @all.any(other => other.coins == attempt.coins) { 0 } else { 1 }

  // No earlier try loses its numbers or its place.
  claim every at in 0..old @all.size { @all[at].coins == (old @all)[at].coins }

  // Nor does any other try lose the batch that the page drew for it.
  claim every at, other in old @all { other.coins == attempt.coins or @all[at] == other }

  if @all.find_where(other => other.coins == attempt.coins) is some(at) {
    @all[at] = attempt
  } else {
    @all.push(attempt)
  }
}

// Gives a try its new seed, unless another tab has erased it.
pub fn Attempts.redraw(edit self, attempt: Attempt) {
  claim @all.has(attempt) == old @all.any(other => other.coins == attempt.coins)
  claim @all.size == old @all.size
  claim every at, other in old @all {
    @all[at] == other or (other.coins == attempt.coins and @all[at] == attempt)
  }

  if @number_of(attempt.coins) is some(number) { @all[number - 1] = attempt }
}

// Tries are numbered from 1.
pub fn Attempts.number_of(self, coins: [Coin]) -> Int? {
  claim (result is none) == every attempt in @all { attempt.coins != coins }
  claim if result is some(number) { 1 <= number <= @all.size and @all[number - 1].coins == coins }

  @all.find_where(attempt => attempt.coins == coins).map(at => at + 1)
}
