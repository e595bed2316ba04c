// The assay card, which gives the class its verdict and names its strongest habits.
import ./assay { Assay, Habit, min_coins }
import ./counter
import ./sortings { Sorting }
import ./unminted
import ./wording { describe_coins, how_often, name_of_habit, stamp_for }

pub view Card() {
  batch = counter.invented.batch

  <section id="card" class="light" aria-label="Assay card">
    <header aria-live="polite">
      <div>
        <h2>"Assay card"</h2>
        <p class="subject">
          "{counter.name_of(batch)}, {describe_coins(batch.coins.size, batch.range)}"
        </p>
      </div>
      if counter.is_revealed {
        <p class="stamp" data-verdict={counter.invented.verdict()?.name}>
          {stamp_for(counter.invented.verdict())}
        </p>
      }
    </header>
    if counter.is_revealed {
      <Findings assay={counter.invented}/>
      <HabitsBroken/>
      <Comparison assay={counter.drawn}/>
      <NextSteps assay={counter.invented}/>
    } else {
      <p class="summary">"The coins are still rolling. Which trays do you think will tarnish?"</p>
    }
  </section>
}

view Findings(assay: Assay) {
  live habits = assay.habit_lists()
  live tarnished = @habits.in_full.size + @habits.folded.size

  sortings = if Sorting.size.applies_to(assay.batch.range) { "five" } else { "three" }

  <p class="summary">
    match assay.verdict() {
      none => "This batch is too small to tell a habit from luck. A verdict needs {min_coins} coins, so add {min_coins - assay.batch.coins.size} more."
      some(
        :passed
      ) => "You fooled the counter! Every tray is inside its chance range. That doesn't prove that the numbers are random, only that these {sortings} sortings found no habit."
      some(:flagged) if @tarnished == 1 => "One tray tarnished. This habit gave the class away."
      some(:flagged)
        if @habits.in_full.size
          == 1 => "{@tarnished} trays tarnished. This is the class's strongest habit."
      some(:flagged) => "{@tarnished} trays tarnished. These are the class's strongest habits."
    }
  </p>
  if not @habits.in_full.is_empty() {
    <ol>
      for habit in @habits.in_full key habit.tray {
        <StrongHabit habit={habit}/>
      }
    </ol>
  }
  if not @habits.folded.is_empty() {
    <details>
      <summary>{@habits.folded.size.with_noun("more habit", "more habits")}</summary>
      <ul>
        for habit in @habits.folded key habit.tray {
          <li>"{name_of_habit(habit, counter.range)}: {evidence_for(habit)}"</li>
        }
      </ul>
    </details>
  }
}

fn evidence_for(habit: Habit) -> Text {
  "{habit.count.with_noun("coin", "coins")}, against a chance range of {habit.low} to {habit.high}."
}

fn show_trays(habit: Habit) {
  counter.sort_by(habit.tray.sorting())
  counter.finish_rolling()
  Window.scroll_into_view("bench")
}

view StrongHabit(habit: Habit) {
  odds = how_often(habit.log_rarity.exp())
  extreme = if habit.lean == :too_many { "high" } else { "low" }

  <li class="habit">
    <h3>{name_of_habit(habit, counter.range)}</h3>
    <Gauge habit={habit}/>
    <p>
      "{evidence_for(habit)} By chance, a count this {extreme} comes up {odds}. "
      <button class="link" on.click={show_trays(habit)}>"See the trays"</button>
    </p>
  </li>
}

// A line from 0, with the chance range marked on it. The coin touches the count from the far side,
// so that it never seems to be inside the range.
view Gauge(habit: Habit) {
  percent_a_coin = 100.0 / F64(max(habit.count, habit.high))

  <div class="gauge" aria-hidden="true">
    <span
      class="range"
      style.left="{F64(habit.low) * percent_a_coin}%"
      style.width="{F64(habit.high - habit.low) * percent_a_coin}%"
    ></span>
    <span
      class="marker"
      class.below={habit.lean == :too_few}
      style.left="{F64(habit.count) * percent_a_coin}%"
    >
      "{habit.count}"
    </span>
  </div>
}

view HabitsBroken() {
  report = counter.progress_report else return

  <p class="broken">
    match report.progress {
      :counted(habits, broken) => {
        "Habits broken since Try {report.earlier_number}: {broken.size} of {habits}."
        if broken.first() is some(strongest) {
          subject = if broken.size == 1 { "It" } else { "The strongest" }
          " {subject} was “{name_of_habit(strongest, counter.range)}”."
        }
      }
      :too_short(coins_needed) => {
        had = report.earlier_coins.with_noun("coin", "coins")
        "Try {report.earlier_number} had {had}. To compare habits, this try needs at least {coins_needed}."
      }
    }
  </p>
}

view Comparison(assay: Assay) {
  verdict = assay.verdict() else return

  <p class="comparison">
    match verdict {
      :passed => "The page's own batch went through the same assay, and passed."
      :flagged => "The page's own batch tarnished {assay.tarnished_trays().size.with_noun("tray", "trays")}. That's a false alarm, which happens to fewer than 1 random batch in 20."
    }
  </p>
}

view NextSteps(assay: Assay) {
  <footer class="row">
    if assay.verdict() is some(verdict) {
      <button class="primary" on.click={unminted.begin_next_try(copy assay.batch)}>
        if verdict == :passed { "Fool it again" } else { "Try to fool it" }
      </button>
      <button on.click={unminted.edit_numbers(assay.batch)}>"Edit these numbers"</button>
    } else {
      <button class="primary" on.click={unminted.edit_numbers(assay.batch)}>
        "Add more numbers"
      </button>
    }
  </footer>
}
