// What has been typed for the next try: the box, and the fields From and To.
import storage
import ./coins { Batch, read_numbers }
import ./ranges { Range, read_fields }

// Two hundred numbers take a while to type, so they outlast a reload.
live box = storage.slot("draft", "", area: :session)
live from_field = storage.slot("from", "", area: :session)
live to_field = storage.slot("to", "", area: :session)

pub live text = @box.value
pub live from = @from_field.value
pub live to = @to_field.value

pub live stated = read_fields(@from, @to)
pub live reading = read_numbers(@text, range: @stated.range())

pub live mintable: Batch? = if @stated is :wrong(_) or @reading.coins.is_empty() {
  none
} else {
  Batch { coins: @reading.coins, range: @stated.range() }
}

// app.stet lets these two write to storage, so they should do nothing else.
pub fn set_text(typed: Str) { @box.set(typed) }

pub fn set_fields(typed_from: Str, typed_to: Str) {
  @from_field.set(typed_from)
  @to_field.set(typed_to)
}

pub fn set_range(range: Range?) {
  asked = range else return set_fields("", "")
  set_fields(asked.write(asked.from), asked.write(asked.to))
}
