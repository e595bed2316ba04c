// What one tab lists, and will save next: the stored tries, and then any that it couldn't save.
import ./attempts { Attempt, Attempts }

// `stored` is what was in storage when the tab last looked.
pub type Listing { stored: List<Attempt>, pub readonly attempts: Attempts }
  // Every stored try is listed, in its own place.
  claim @stored.size <= @attempts.all.size
    and every at in 0..@stored.size { @attempts.all[at].is_same_try(@stored[at]) }
  // No unsaved try repeats one that's before it.
  claim every later in @stored.size..@attempts.all.size {
    every earlier in 0..later { not @attempts.all[earlier].is_same_try(@attempts.all[later]) }
  }

pub fn Listing.new(stored: Attempts) -> Listing {
  claim result.stored == stored.all and result.attempts == stored

  Listing { stored: stored.all, attempts: stored }
}

// A stored try's new seed can be unsaved too.
pub fn Listing.has_unsaved(self) -> Bool { @attempts.all != @stored }

fn Listing.unsaved_tries(self) -> [Attempt] { @attempts.all[@stored.size..] }

pub fn Listing.record(edit self, attempt: Attempt) { @attempts.record(attempt) }
pub fn Listing.redraw(edit self, attempt: Attempt) { @attempts.redraw(attempt) }

// Takes in what's stored now, whichever tab saved or erased it.
pub fn Listing.catch_up(edit self, now: Attempts) {
  claim @stored == now.all and @attempts.damage == now.damage

  // The unsaved tries keep their order, until they're seen in storage.
  claim @unsaved_tries() == (old self).unsaved_tries().filter(own => not is_among(own, now.all))

  // A try that was stored, and has been erased, doesn't live on as an unsaved one.
  claim every attempt in @attempts.all {
    is_among(attempt, now.all) or not is_among(attempt, old @stored)
  }

  // Once the list has been saved, there's nothing left to save.
  claim if now.all == old @attempts.all { not @has_unsaved() }

  // A try keeps this tab's seed, unless it has been saved with another meanwhile.
  kept = now.all.map(attempt => match @stored.find(attempt) {
    some(at) if not @attempts.all.has(attempt) => @attempts.all[at]
    else => attempt
  })

  unsaved = @unsaved_tries().filter(own => not is_among(own, now.all))
  self = Listing { stored: now.all, attempts: Attempts { all: kept + unsaved, damage: now.damage } }
}

fn is_among(attempt: Attempt, others: [Attempt]) -> Bool {
  claim result == any other in others { other.is_same_try(attempt) }

  batch = attempt.batch()
  others.any(other => other.is_of(batch))
}
