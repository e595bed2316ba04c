// The logbook as one tab has it: the stored tries, and then any that the tab couldn't save.
import ./attempts { Attempt }
import ./logbook { Logbook }

// `stored` is what was in storage when the tab last looked.
pub type TabLogbook { stored: List<Attempt>, pub readonly logbook: Logbook }
  // Every stored try is listed, in its own place.
  claim @stored.size <= @logbook.all.size
    and every at in 0..@stored.size { @logbook.all[at].is_same_try(@stored[at]) }
  // No unsaved try repeats one that's before it.
  claim every later in @stored.size..@logbook.all.size {
    every earlier in 0..later { not @logbook.all[earlier].is_same_try(@logbook.all[later]) }
  }

pub fn TabLogbook.new(stored: Logbook) -> TabLogbook {
  claim result.stored == stored.all and result.logbook == stored

  TabLogbook { stored: stored.all, logbook: stored }
}

// A stored try's new seed can be unsaved too.
pub fn TabLogbook.has_unsaved(self) -> Bool { @logbook.all != @stored }

fn TabLogbook.unsaved_tries(self) -> [Attempt] { @logbook.all[@stored.size..] }

pub fn TabLogbook.record(edit self, attempt: Attempt) {
  claim @stored == old @stored

  @logbook.record(attempt)
}

pub fn TabLogbook.redraw(edit self, attempt: Attempt) {
  claim @stored == old @stored

  @logbook.redraw(attempt)
}

// Takes in what's stored now, whichever tab saved or erased it.
pub fn TabLogbook.catch_up(edit self, now: Logbook) {
  claim @stored == now.all and @logbook.damage == now.damage

  // The unsaved tries keep their order, until they're seen in storage.
  claim @unsaved_tries() == (old self).unsaved_tries().filter(own => not is_among(own, now.all))

  // A try that was stored, and has been erased, doesn't live on as an unsaved one.
  claim every attempt in @logbook.all {
    is_among(attempt, now.all) or not is_among(attempt, old @stored)
  }

  // Once the list has been saved, there's nothing left to save.
  claim if now.all == old @logbook.all { not @has_unsaved() }

  // A try keeps this tab's seed, unless it has been saved with another meanwhile.
  kept = now.all.map(attempt => match @stored.find(attempt) {
    some(at) if not @logbook.all.has(attempt) => @logbook.all[at]
    else => attempt
  })

  unsaved = @unsaved_tries().filter(own => not is_among(own, now.all))
  self = TabLogbook {
    stored: now.all,
    logbook: Logbook { all: kept + unsaved, damage: now.damage },
  }
}

fn is_among(attempt: Attempt, others: [Attempt]) -> Bool {
  claim result == any other in others { other.is_same_try(attempt) }

  batch = attempt.batch()
  others.any(other => other.is_of(batch))
}
