// Readies the box for the card's and the logbook's buttons, and asks before unminted work is lost.
import router
import widgets/dialog
import ./coins { Batch, read_numbers }
import ./counter
import ./draft
import ./keeper

live is_minted = draft.mintable is some(batch) and counter.is_in_logbook(batch)

// The logbook only keeps coins, so what was set aside or left over is in the box alone.
live has_unminted_work = not draft.text.is_blank()
  and (not @is_minted
    or not draft.reading.set_aside.is_empty()
    or not draft.reading.outside.is_empty()
    or draft.reading.left_over > 0)

// The box goes with its tab, and so does a try that couldn't be saved.
task guard_work {
  run while @has_unminted_work or keeper.has_failed_to_save

  await router.ask_before_leaving("Leave, and lose the numbers that aren't saved?")
}

// Empties the box for the next try. If that follows on from an earlier try, it takes its range.
pub action begin_next_try(earlier: Batch?) {
  skip if running

  // A box that hasn't been minted is the next try already, so it stays and there's nothing to ask.
  // That leaves one case to ask about: a minted box with words that didn't become coins.
  if not @has_unminted_work or (@is_minted and await may_replace("the numbers in the box")) {
    draft.set_text("")
    if earlier is some(batch) { draft.set_range(batch.range) }
  }

  Window.focus("numbers")
}

// Puts a try in the box and the fields. Unlike begin_next_try, this can't make do with another try
// that's been begun there, so it asks about any unminted work that's in the way.
pub action edit_numbers(batch: Batch) {
  skip if running

  if read_numbers(draft.text, range: batch.range).coins != batch.coins {
    if @has_unminted_work and not await may_replace("the numbers in the box") { return }
    draft.set_text(batch.coins.join(" "))
  } else if not @is_minted and draft.mintable != batch {
    // The box has these coins already and stays as it was typed, so only the fields can be lost.
    if not await may_replace("the range beside the box") { return }
  }

  draft.set_range(batch.range)
  Window.focus("numbers")
}

fn may_replace(what: Str) -> Bool {
  await dialog.confirm(
    "Replace {what}?",
    detail: "Whatever hasn't been minted will be lost.",
    accept: "Replace",
    is_destructive: true,
  )
}
