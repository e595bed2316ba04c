// The record of a class's tries at fooling the counter.
import json { Json }
import ./coins { Coin }

// `seed` is the one that the page's batch was drawn from.
pub data Attempt { coins: List<Coin>, seed: Int }
pub Attempt is Json

pub data Attempts { all: List<Attempt> = [] }
pub Attempts is Json

// Minting the same numbers a second time isn't a new try.
pub fn Attempts.record(edit self, attempt: Attempt) {
  claim @all.has(attempt)
  claim @all.size
    == old @all.size + if old @all.any(other => other.coins == attempt.coins) { 0 } else { 1 }

  // No earlier try loses its numbers or its place.
  claim every at in 0..old @all.size { @all[at].coins == (old @all)[at].coins }

  // Nor does any other try lose the batch that the page drew for it.
  claim every at, other in old @all { other.coins == attempt.coins or @all[at] == other }

  if @all.find_where(other => other.coins == attempt.coins) is some(at) {
    @all[at] = attempt
  } else {
    @all.push(attempt)
  }
}

// Gives a try its new seed, unless another tab has erased it.
pub fn Attempts.redraw(edit self, attempt: Attempt) {
  claim @all.has(attempt) == old @all.any(other => other.coins == attempt.coins)
  claim @all.size == old @all.size
  claim every at, other in old @all {
    @all[at] == other or (other.coins == attempt.coins and @all[at] == attempt)
  }

  if @number_of(attempt.coins) is some(number) { @all[number - 1] = attempt }
}

// Tries are numbered from 1.
pub fn Attempts.number_of(self, coins: [Coin]) -> Int? {
  claim (result is none) == every attempt in @all { attempt.coins != coins }
  claim if result is some(number) { 1 <= number <= @all.size and @all[number - 1].coins == coins }

  @all.find_where(attempt => attempt.coins == coins).map(at => at + 1)
}
