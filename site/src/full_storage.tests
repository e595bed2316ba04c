// These tests fill the browser's storage, so that a tab's save fails. In some of them, another tab
// goes on using the logbook.
import random
import test_tabs { BrowserTab, css }
import ./batches { cut_short, with_doubles }
import ./example
import ./logbook { read_logbook }
import ./visits {
  asks_before_leaving, erase, is_stored, mint_numbers, notices, open_logbook, open_quick_page,
  open_still_page, state_range, tries, tries_of,
}

with test_tabs

test "the counter still works when its storage is damaged or full" {
  tab = open_still_page()
  tab.store(:local, "attempts", `{"all":[{"coins":["x"],"seed":1}]}`)
  tab.reload()
  expect tries(tab).is_empty()
  tab.set_storage_full(true)
  mint_numbers(tab, with_doubles(10))
  expect tab.texts(css(".stamp")) == ["Passed"]
}

test "a notice of damage outlasts a failed save, and goes when a redraw saves the unsaved try" {
  tab = open_logbook(`{"all":[{"coins":["1","2","3"],"seed":1},{"coins":["4","x"],"seed":2}]}`)
  tab.set_storage_full(true)
  mint_numbers(tab, "9 9")
  expect tries(tab) == tries_of([3, 2]) and notices(tab) == ["1 try couldn't be read."]
  tab.set_storage_full(false)
  tab.click("Redraw the page's batch")
  expect notices(tab).is_empty()
  expect not asks_before_leaving(tab) and tries(tab) == tries_of([3, 2])
}

test "neither minting the example nor redrawing it saves an unsaved try" {
  tab = open_quick_page()
  tab.set_storage_full(true)
  mint_numbers(tab, "9 9")
  tab.set_storage_full(false)
  state_range(tab, "000", "999")
  mint_numbers(tab, example.numbers)
  tab.click("Redraw the page's batch")
  expect tab.texts(css(".subject")) == ["Example class, 200 coins from 000 to 999"]
  expect tries(tab) == tries_of([2]) and tab.stored_keys(:local).is_empty()
  expect asks_before_leaving(tab)
}

test "the browser asks just when the tab has something that the next visit won't" {
  set_time_limit(2m)
  text = each("", "007 12", "007 twelve")
  tab = open_still_page()
  tab.set_storage_full(each(false, true))
  tab.type("The class's numbers", text)
  if text != "" and each(false, true) {
    tab.click("Mint the coins")

    // That leaves the try in the logbook alone.
    if text == "007 12" and each(false, true) { tab.type("The class's numbers", "") }
  }

  was_asked = asks_before_leaving(tab)
  tab.close()
  next = open_still_page()
  if next.is_visible("Add more numbers") { next.click("Add more numbers") }
  expect was_asked == (next.value("The class's numbers") != text)
}

test "while any try is stored, however it got there, an erase is offered and removes it" {
  set_time_limit(2m)
  (key, text): (Str, Str) = each(
    ("attempts", `{"all":[{"coins":["654321"],"seed":1}]}`),
    ("attempts", `{"all":[{"coins":["654321"],"seed":1,"from_a_later_page":true}]}`),
    ("attempts", `{"all":[{"coins":["654321","x"],"seed":1}]}`),
    ("attempts", cut_short),
    ("attempts.unread", cut_short),
    ("attempts.replaced", cut_short),
  )
  tab = open_quick_page()
  tab.store(:local, "another page's", "kept")
  for (mints_first, is_full) in [(false, false), (true, false), (false, true), (true, true)] {
    tab.store(:local, key, text)
    tab.reload()
    tab.set_storage_full(is_full)
    if mints_first { mint_numbers(tab, "987654") }
    erase(tab)
    expect not is_stored(tab, "654321") and not is_stored(tab, "987654") and is_stored(tab, "kept")
    expect tries(tab).is_empty() and notices(tab).is_empty()
    expect not tab.is_visible("Start a new class")
    tab.set_storage_full(false)
  }
}

test "a try that couldn't be saved is erased too, and no later save brings any back" {
  set_time_limit(2m)
  (first, second) = (open_quick_page(), open_quick_page())
  if each(false, true) { mint_numbers(first, "654321") }
  first.set_storage_full(true)
  mint_numbers(first, "987654")
  mint_numbers(second, "3 4")
  erase(first)
  expect tries(first).is_empty()
  first.set_storage_full(false)
  mint_numbers(second, "5 6")
  mint_numbers(first, "1 2")
  expect not is_stored(first, `"654321"`) and not is_stored(first, `"987654"`)
}

test "after an erase there's nothing unsaved to ask about, even if storage is full" {
  tab = open_quick_page()
  if each(false, true) { mint_numbers(tab, "654321") }
  tab.set_storage_full(true)
  mint_numbers(tab, "987654")
  tab.set_storage_full(each(false, true))
  erase(tab)
  tab.reload()
  expect tab.browser_messages().is_empty()
}

// Tab A has saved `11 11` and failed to save `22 22 22`, and there's room again.
fn tabs_after_a_failed_save() -> (BrowserTab, BrowserTab) {
  (a, b) = (open_quick_page(), open_quick_page())
  mint_numbers(a, "11 11")
  a.set_storage_full(true)
  mint_numbers(a, "22 22 22")
  a.set_storage_full(false)
  (a, b)
}

test "once there's room, a mint saves the stored tries, then the unsaved ones, then the new one" {
  set_time_limit(2m)
  (a, b) = tabs_after_a_failed_save()
  expect a.is_visible("Your changes couldn't be saved on this device.")
  mint_numbers(b, "3 3 3 3")
  mint_numbers(a, "4 4 4 4 4")
  expect tries(a) == tries_of([2, 4, 3, 5]) and tries(b) == tries_of([2, 4, 3, 5])
  expect not a.is_visible("Your changes couldn't be saved on this device.")
  a.reload()
  expect a.browser_messages().is_empty() and tries(a) == tries_of([2, 4, 3, 5])
}

test "another tab's erase takes the stored tries for good, and leaves the unsaved ones" {
  set_time_limit(2m)
  (a, b) = tabs_after_a_failed_save()
  erase(b)
  expect tries(a) == tries_of([3]) and a.stored_keys(:local).is_empty()
  mint_numbers(a, "4 4 4 4 4")
  a.reload()
  expect tries(a) == tries_of([3, 5]) and a.stored_keys(:local) == ["attempts"]
  expect a.stored(:local, "attempts")?.contains(`"11"`) == false
}

test "a save or an erase that the tab didn't hear of counts all the same" {
  set_time_limit(2m)
  (a, _) = tabs_after_a_failed_save()
  (saved, sizes): (Text?, List<Int>) =
    each((none, [3]), (`{"all":[{"coins":["3","3","3","3"],"seed":1}]}`, [4, 3]))
  a.store(:local, "attempts", saved, is_heard: false)
  a.click(each("Mint the coins", "Redraw the page's batch"))
  expect tries(a) == tries_of(sizes) and stored_sizes(a) == sizes
}

test "an unsaved try that another tab saves is no longer asked about, and can be erased for good" {
  set_time_limit(2m)
  (a, b) = tabs_after_a_failed_save()
  a.type("The class's numbers", "")
  mint_numbers(b, "22 22 22")
  expect tries(a) == tries_of([2, 3])
  if each(false, true) {
    erase(b)
    mint_numbers(a, "4 4 4 4 4")
    expect tries(a) == tries_of([5]) and stored_sizes(a) == [5]
  }

  a.reload()
  expect a.browser_messages().is_empty()
}

test "the browser still asks about an unsaved try after another tab's save or erase" {
  set_time_limit(2m)
  (a, b) = tabs_after_a_failed_save()
  a.type("The class's numbers", "")
  if each(false, true) { erase(b) } else { mint_numbers(b, "3 3 3 3") }
  a.reload()
  expect a.browser_messages() == ["Leave site?"]
}

// The sizes of the tries that are in storage. No two tries in a test have the same number of coins.
fn stored_sizes(tab: BrowserTab) -> List<Int> {
  saved = tab.stored(:local, "attempts") else return []
  read_logbook(saved).all.map(attempt => attempt.coins.size)
}

// The logbook as README.md gives it, with each try known by its size. Each tab has the tries that
// it couldn't save, and the one on its counter.
data Model { stored: List<Int> = [], unsaved: List<List<Int>>, shown: List<Int?> }

fn Model.listed(self, at: Int) -> List<Int> { @stored + @unsaved[at] }

fn Model.save(edit self, at: Int) {
  stored = @listed(at)
  for edit own in @unsaved { own.retain(size => not stored.has(size)) }

  @stored = stored
}

type Step = mint | redraw | erase | reload | fill_or_free

const step_odds: List<Step> = [
  :mint, :mint, :mint, :mint, :mint, :redraw, :erase, :reload, :fill_or_free, :fill_or_free,
]

test "whatever two tabs do, no save loses a stored try, brings back an erased one or stays stuck" {
  set_time_limit(3m)
  var rng = random.new(each(0..6)), is_full = false
  var model = Model { unsaved: [[], []], shown: [none, none] }
  tabs = [open_quick_page(), open_quick_page()]
  for _ in 0..30 {
    at = rng.below(2)
    tab = tabs[at]
    match step_odds[rng.below(step_odds.size)] {
      :mint => {
        size = 1 + rng.below(5)
        mint_numbers(tab, "7 ".repeat(size))
        if not model.listed(at).has(size) { model.unsaved[at].push(size) }
        if not is_full { model.save(at) }
        model.shown[at] = size
      }
      :redraw => {
        tab.click("Redraw the page's batch")
        if not is_full and model.shown[at] is some(size) and model.listed(at).has(size) {
          model.save(at)
        }
      }
      :erase => if not model.listed(at).is_empty() {
        erase(tab)
        (model.stored, model.unsaved[at], model.shown[at]) = ([], [], none)
      }
      :reload => {
        tab.reload()
        (model.unsaved[at], model.shown[at]) = ([], model.stored.last())
      }
      :fill_or_free => {
        is_full = not is_full
        for other in tabs { other.set_storage_full(is_full) }
      }
    }

    expect stored_sizes(tab) == model.stored
    expect tries(tabs[0]) == tries_of(model.listed(0))
      and tries(tabs[1]) == tries_of(model.listed(1))
  }
}
