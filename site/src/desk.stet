// The form where a class's numbers are pasted, with the fields for the range that it was asked for.
import icons { Icon }
import ./assay { min_coins }
import ./counter
import ./draft
import ./warnings

fn submit() {
  counter.mint(draft.mintable else return)
  Window.scroll_into_view("bench")
}

fn describe_count(count: Int) -> Text {
  numbers = count.with_noun("number", "numbers")
  match count {
    0 => "A verdict needs at least {min_coins} numbers."
    _ if count < min_coins => "{numbers}. A verdict needs {min_coins - count} more."
    else => "{numbers}. That's enough for a verdict."
  }
}

pub view Desk() {
  <form on.submit={submit()}>
    <textarea
      id="numbers"
      aria-label="The class's numbers"
      aria-describedby="count"
      placeholder="Paste or type the class's numbers in the order they were invented, with spaces, commas or new lines between them: 372, 849, 007…"
      spellcheck="false"
      value={draft.text}
      on.input={draft.set_text(value)}
    ></textarea>
    <RangeFields/>
    <div class="actions">
      <p id="count">{describe_count(draft.reading.coins.size)}</p>
      <button class="primary" disabled={draft.mintable is none}>
        <Icon name={icons.coins}/>"Mint the coins"
      </button>
    </div>
    <Warnings/>
  </form>
}

view RangeFields() {
  <div class="fields" role="group" aria-label="The range that the class was asked for">
    <Field
      label="From"
      text={draft.from}
      is_wrong={draft.stated is :wrong(:bad_from | :bad_from_and_to)}
      on.type={draft.set_fields(value, draft.to)}
    />
    <Field
      label="To"
      text={draft.to}
      is_wrong={draft.stated is :wrong(:bad_to | :bad_from_and_to | :not_rising)}
      on.type={draft.set_fields(draft.from, value)}
    />
  </div>
}

view Field(label: Str, text: Str, is_wrong: Bool, on.type: Text) {
  <label>
    {label}
    <input
      inputmode="numeric"
      autocomplete="off"
      aria-invalid={is_wrong}
      aria-describedby={if is_wrong { some("range-mistake") } else { none }}
      value={text}
      on.input={on.type(value)}
    />
  </label>
}

view Warnings() {
  // These two go through the whole box, so they aren't worked out again when only a field changes.
  live about_rows = warnings.about_rows(draft.text)
  live about_comma = warnings.about_comma(draft.text)

  <Warning id="range-mistake" text={warnings.about_fields(draft.stated)}/>
  <Warning text={@about_rows}/>
  <Warning text={@about_comma}/>
  <Warning text={warnings.about_set_aside(draft.reading)}/>
  <Warning text={warnings.about_outside(draft.reading, draft.stated.range())}/>
  <Warning text={warnings.about_writing(draft.reading, draft.stated.range())}/>
  <Warning text={warnings.about_left_over(draft.reading)}/>
}

view Warning(text: Text?, ...p) {
  if text is some(warning) { <p class="warning" role="status" ...>{warning}</p> }
}
