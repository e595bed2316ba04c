// The panel that lists the logbook's tries, and shows whether the class is getting better at it.
import icons { Icon }
import widgets/dialog
import ./assay { Assay }
import ./attempts { Attempt }
import ./counter
import ./example
import ./keeper
import ./logbook { Damage }
import ./unminted
import ./wording { name_of_range, stamp_for }

action start_new_class() {
  skip if running

  detail = "Their numbers will be erased from this browser."
  if await dialog.confirm(
    "Erase every try?",
    detail: detail,
    accept: "Erase",
    is_destructive: true,
  ) {
    unminted.begin_next_try(none)
    keeper.erase()
    counter.show(example.attempt)
  }
}

fn notice_of(damage: Damage) -> Text {
  match damage {
    :tries(count) => "{count.with_noun("try", "tries")} couldn't be read."
    :some_part => "Part of the logbook couldn't be read."
    :everything => "The logbook couldn't be read."
  }
}

pub view LogbookPanel() {
  <section class="panel" aria-label="Logbook">
    <header>
      <h2>"Logbook"</h2>
      if keeper.has_something_to_erase {
        <button class="small ghost" on.click={start_new_class()}>"Start a new class"</button>
      }
    </header>
    if keeper.logbook.damage is some(damage) {
      <p class="warning" role="status">{notice_of(damage)}</p>
    }
    <ol>
      <Entry attempt={example.attempt}/>
      for at, attempt in keeper.logbook.all key at { <Entry attempt={attempt}/> }
    </ol>
    <p class="note">
      "Each try is kept here, in this browser. A square stands for a tray, and is crossed out if that tray tarnished."
    </p>
  </section>
}

view Entry(attempt: Attempt) {
  fn open() {
    counter.show(attempt)
    counter.finish_rolling()
    Window.scroll_into_view("bench")
  }

  batch = attempt.batch()
  is_shown = batch == counter.invented.batch

  <li>
    <button class="plain entry" aria-current={is_shown} on.click={open()}>
      <span class="name">
        <strong>{counter.name_of(batch)}</strong>
        <small>{attempt.coins.size.with_noun("coin", "coins")}</small>
        if batch.range is some(range) { <small>{name_of_range(range)}</small> }
      </span>
      if is_shown and not counter.is_revealed {
        <span class="result"><strong>"Rolling…"</strong></span>
      } else {
        <Outcome attempt={attempt}/>
      }
    </button>
  </li>
}

view Outcome(attempt: Attempt) {
  // Each save gives every row a fresh attempt, so this keeps unchanged coins from being assayed
  // again.
  live batch = attempt.batch()
  live assay = Assay(@batch)

  <span class="squares" aria-hidden="true">
    for tally in @assay.tallies key tally.pile.tray {
      if tally.lean() is not none {
        <span class="crossed"><Icon name={icons.x}/></span>
      } else if tally.chance is not none {
        <span></span>
      }
    }
  </span>
  <span class="result">
    <strong>{stamp_for(@assay.verdict())}</strong>
    if @assay.verdict() is not none { <small>"{@assay.tarnished_trays().size} tarnished"</small> }
  </span>
}
