// One try at fooling the counter. `try` is a word of Stet's, so the code calls it an attempt.
import json { Json }
import ./coins { Batch, Coin, are_inside }
import ./ranges { Range, Stated, read_range }

// `seed` is the one that the page's batch was drawn from. `from` and `to` are the ends of the try's
// range, if it has one. They're saved apart, and between two fields that every try has, so that
// damage leaves a try that's invalid, and not one that seems to have no range.
pub data Attempt { coins: List<Coin>, from: Coin? = none, to: Coin? = none, seed: Int }
  where read_ends(from, to) is not :wrong(_) and are_inside(coins, read_ends(from, to).range())

pub Attempt is Json

fn read_ends(from: Coin?, to: Coin?) -> Stated { read_range(from else "", to else "") }

pub fn Attempt.new(batch: Batch, seed: Int) -> Attempt {
  claim result.coins == batch.coins and result.range() == batch.range and result.seed == seed

  range = batch.range else return Attempt { coins: batch.coins, seed }
  Attempt { coins: batch.coins, seed, from: range.write(range.from), to: range.write(range.to) }
}

pub fn Attempt.range(self) -> Range? { read_ends(@from, @to).range() }

pub fn Attempt.batch(self) -> Batch { Batch { coins: @coins, range: @range() } }

pub fn Attempt.is_of(self, batch: Batch) -> Bool {
  @coins == batch.coins and @range() == batch.range
}

pub spec fn Attempt.is_same_try(self, other: Attempt) -> Bool {
  @coins == other.coins and @range() == other.range()
}
