import icons { Icon }
import widgets/dialog
import widgets/tabs
import ./card { Card }
import ./counter
import ./desk { Desk }
import ./draft
import ./keeper
import ./ledger { Ledger }
import ./logbook { Logbook }
import ./logbook_panel { LogbookPanel }
import ./machine { Machine }
import ./method { Method }
import ./paint/pen { CanvasLettering, Lettering }
import ./sortings { Sorting, sortings_for }
import ./tab_logbook { TabLogbook }
import ./wording { explanation_of, title_of, why_unjudged }

with Lettering = CanvasLettering {}

// Erasing a class's tries can't be undone, so no handler may do it without asking.
claim before keeper.erase() { dialog.confirm(accept: "Erase") returned true }

// Nor may one lose a try in some other way. Whatever is saved has every try that its own handler
// has just found in storage, so it can't wipe the logbook or undo another tab's save.
claim before keeper.write(next) {
  any keeper.read_stored() returned stored { next.has_every_try_of(stored) }
}

claim never uses Storage.set except [keeper.erase, keeper.write, draft.set_text, draft.set_fields]

// The tries that couldn't be saved are only in the tab's logbook, so only an erase starts that
// afresh.
claim never uses TabLogbook.new except [keeper.tab, keeper.erase]

// Only minting records a try, so nothing else brings back one that was erased.
claim never uses Logbook.record except [counter.mint]

view Page() {
  <main class="dark">
    <header class="masthead">
      <hgroup>
        <h1>"The Counterfeit Number Counter"</h1>
        <p>
          "Ask the class to invent two hundred random numbers, say from 000 to 999. The counter mints them, sorts them beside a batch drawn by chance, and looks for the habits that give people away."
        </p>
      </hgroup>
      <Desk/>
    </header>
    <Bench/>
    <div class="reports">
      <Card/>
      <div class="stack">
        <LogbookPanel/>
        <Ledger/>
      </div>
    </div>
    <Method/>
    <dialog.ConfirmDialog/>
  </main>
}

view Bench() {
  <section id="bench" aria-label="The counter">
    <tabs.Tabs
      id="sortings"
      aria-label="Sortings"
      items={sortings_for(counter.range)}
      selected={counter.sorting}
      on.select={counter.sort_by(value)}
    >
      view label(sorting) { <TabLabel sorting={sorting}/> }
    </tabs.Tabs>
    <tabs.Panel id="sortings">
      <div class="explanation">
        <p>{explanation_of(counter.sorting, counter.range)}</p>
        <button class="small" on.click={counter.draw_again()}>
          <Icon name={icons.dices}/>"Redraw the page's batch"
        </button>
        <RollButton/>
      </div>
      <div class="machines">
        <Machine side={:invented} assay={counter.invented} twin={counter.drawn}/>
        <Machine side={:drawn} assay={counter.drawn} twin={counter.invented}/>
      </div>
      for reason in why_unjudged(counter.sorting, counter.range) {
        <p class="unjudged">{reason}</p>
      }
      <ul class="legend">
        <li>
          <span class="swatch band"></span>
          "Chance range: a random pile nearly always ends in here."
        </li>
        <li>
          <span class="swatch tarnish"></span>"Tarnish: too many ▲ or too few ▼."
        </li>
        <li><Icon name={icons.search}/>"Point at a coin for a closer look."</li>
      </ul>
    </tabs.Panel>
  </section>
}

view TabLabel(sorting: Sorting) {
  live tarnished = counter.invented.tarnished_trays().count(tray => tray.sorting() == sorting)

  {title_of(sorting)}
  if counter.is_revealed and @tarnished > 0 {
    <span class="badge tarnished">"{@tarnished} tarnished"</span>
  }
}

// This is one button with two labels, so that it keeps the focus when the coins land.
view RollButton() {
  <button
    class="small roll"
    on.click={if counter.is_rolling { counter.finish_rolling() } else { counter.roll_again() }}
  >
    if counter.is_rolling {
      <Icon name={icons.skip_forward}/>
      "Skip to the end"
    } else {
      <Icon name={icons.rotate_ccw}/>
      "Roll again"
    }
  </button>
}
