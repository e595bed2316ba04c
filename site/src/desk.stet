// The box where a class's numbers are pasted, and the fields for the range that it was asked for.
import icons { Icon }
import router
import storage
import widgets/dialog
import ./assay { min_coins }
import ./coins { Batch, read_numbers }
import ./counter
import ./keeper
import ./ranges { Range, read_fields }
import ./warnings

// Two hundred numbers take a while to type, so they outlast a reload.
live draft = storage.slot("draft", "", area: :session)
live from_field = storage.slot("from", "", area: :session)
live to_field = storage.slot("to", "", area: :session)

live stated = read_fields(@from_field.value, @to_field.value)
live reading = read_numbers(@draft.value, range: @stated.range())

live mintable: Batch? = if @stated is :wrong(_) or @reading.coins.is_empty() {
  none
} else {
  Batch { coins: @reading.coins, range: @stated.range() }
}

live is_minted = @mintable is some(batch) and counter.is_in_logbook(batch)

// The logbook only keeps coins, so what was set aside or left over is in the box alone.
live has_unminted_work = not @draft.value.is_blank()
  and (not @is_minted
    or not @reading.set_aside.is_empty()
    or not @reading.outside.is_empty()
    or @reading.left_over > 0)

// The box goes with its tab, and so does a try that couldn't be saved.
task guard_work {
  run while @has_unminted_work or keeper.has_failed_to_save

  await router.ask_before_leaving("Leave, and lose the numbers that aren't saved?")
}

fn set_draft(text: Str) { @draft.set(text) }

fn set_fields(from: Str, to: Str) {
  @from_field.set(from)
  @to_field.set(to)
}

fn fill_fields(range: Range?) {
  asked = range else return set_fields("", "")
  set_fields(asked.write(asked.from), asked.write(asked.to))
}

// Empties the box for the next try, unless that has been started already. If it follows on from an
// earlier try, it takes that one's range.
pub action begin_next_try(earlier: Batch?) {
  skip if running

  if not @has_unminted_work or (@is_minted and await may_replace("the numbers in the box")) {
    set_draft("")
    if earlier is some(batch) { fill_fields(batch.range) }
  }

  Window.focus("numbers")
}

pub action edit_numbers(batch: Batch) {
  skip if running

  if read_numbers(@draft.value, range: batch.range).coins != batch.coins {
    if @has_unminted_work and not await may_replace("the numbers in the box") { return }
    set_draft(batch.coins.join(" "))
  } else if not @is_minted and @mintable != batch {
    if not await may_replace("the range beside the box") { return }
  }

  fill_fields(batch.range)
  Window.focus("numbers")
}

fn may_replace(what: Str) -> Bool {
  await dialog.confirm(
    "Replace {what}?",
    detail: "Whatever hasn't been minted will be lost.",
    accept: "Replace",
    is_destructive: true,
  )
}

fn mint() {
  counter.mint(@mintable else return)
  Window.scroll_into_view("bench")
}

fn progress(count: Int) -> Text {
  numbers = count.with_noun("number", "numbers")
  match count {
    0 => "A verdict needs at least {min_coins} numbers."
    _ if count < min_coins => "{numbers}. A verdict needs {min_coins - count} more."
    else => "{numbers}. That's enough for a verdict."
  }
}

pub view Desk() {
  <form on.submit={mint()}>
    <textarea
      id="numbers"
      aria-label="The class's numbers"
      aria-describedby="progress"
      placeholder="Paste or type the class's numbers in the order they were invented, with spaces, commas or new lines between them: 372, 849, 007…"
      spellcheck="false"
      value={@draft.value}
      on.input={set_draft(value)}
    ></textarea>
    <RangeFields/>
    <div class="actions">
      <p id="progress">{progress(@reading.coins.size)}</p>
      <button class="primary" disabled={@mintable is none}>
        <Icon name={icons.coins}/>"Mint the coins"
      </button>
    </div>
    <Warnings/>
  </form>
}

view RangeFields() {
  <div class="fields" role="group" aria-label="The range that the class was asked for">
    <Field
      label="From"
      text={@from_field.value}
      is_wrong={@stated is :wrong(:bad_from | :bad_from_and_to)}
      on.type={set_fields(value, @to_field.value)}
    />
    <Field
      label="To"
      text={@to_field.value}
      is_wrong={@stated is :wrong(:bad_to | :bad_from_and_to | :not_rising)}
      on.type={set_fields(@from_field.value, value)}
    />
  </div>
}

view Field(label: Str, text: Str, is_wrong: Bool, on.type: Text) {
  <label>
    {label}
    <input
      inputmode="numeric"
      autocomplete="off"
      aria-invalid={is_wrong}
      aria-describedby={if is_wrong { some("range-mistake") } else { none }}
      value={text}
      on.input={on.type(value)}
    />
  </label>
}

view Warnings() {
  // These two go through the whole box, so they aren't worked out again when only a field changes.
  live about_rows = warnings.about_rows(@draft.value)
  live about_comma = warnings.about_comma(@draft.value)

  <Warning id="range-mistake" text={warnings.about_fields(@stated)}/>
  <Warning text={@about_rows}/>
  <Warning text={@about_comma}/>
  <Warning text={warnings.about_set_aside(@reading)}/>
  <Warning text={warnings.about_outside(@reading, @stated.range())}/>
  <Warning text={warnings.about_writing(@reading, @stated.range())}/>
  <Warning text={warnings.about_left_over(@reading)}/>
}

view Warning(text: Text?, ...p) {
  if text is some(warning) { <p class="warning" role="status" ...>{warning}</p> }
}
