// These tests follow a tab whose save has failed, while another tab goes on using the logbook.
import random
import test_tabs { BrowserTab, css }
import ./attempts { read_attempts }
import ./visits { erase, mint_numbers, open_quick_page, tries, tries_of }

with test_tabs

// Tab A has saved `11 11` and failed to save `22 22 22`, and there's room again.
fn tabs_after_a_failed_save() -> (BrowserTab, BrowserTab) {
  (a, b) = (open_quick_page(), open_quick_page())
  mint_numbers(a, "11 11")
  a.set_storage_full(true)
  mint_numbers(a, "22 22 22")
  a.set_storage_full(false)
  (a, b)
}

test "once there's room, a mint saves the stored tries, then the unsaved ones, then the new one" {
  set_time_limit(2m)
  (a, b) = tabs_after_a_failed_save()
  expect a.is_visible("Your changes couldn't be saved on this device.")
  mint_numbers(b, "3 3 3 3")
  mint_numbers(a, "4 4 4 4 4")
  expect tries(a) == tries_of([2, 4, 3, 5]) and tries(b) == tries_of([2, 4, 3, 5])
  expect not a.is_visible("Your changes couldn't be saved on this device.")
  a.reload()
  expect a.browser_messages().is_empty() and tries(a) == tries_of([2, 4, 3, 5])
}

test "another tab's erase takes the stored tries for good, and leaves the unsaved ones" {
  set_time_limit(2m)
  (a, b) = tabs_after_a_failed_save()
  erase(b)
  expect tries(a) == tries_of([3]) and a.stored_keys(:local).is_empty()
  mint_numbers(a, "4 4 4 4 4")
  a.reload()
  expect tries(a) == tries_of([3, 5]) and a.stored_keys(:local) == ["attempts"]
  expect a.stored(:local, "attempts")?.contains(`"11"`) == false
}

test "a save or an erase that the tab didn't hear of counts all the same" {
  set_time_limit(2m)
  (a, _) = tabs_after_a_failed_save()
  (saved, sizes): (Text?, List<Int>) =
    each((none, [3]), (`{"all":[{"coins":["3","3","3","3"],"seed":1}]}`, [4, 3]))
  a.store(:local, "attempts", saved, is_heard: false)
  a.click(each("Mint the coins", "Redraw the page's batch"))
  expect tries(a) == tries_of(sizes) and stored_sizes(a) == sizes
}

test "an unsaved try that another tab saves is no longer asked about, and can be erased for good" {
  set_time_limit(2m)
  (a, b) = tabs_after_a_failed_save()
  a.type("The class's numbers", "")
  mint_numbers(b, "22 22 22")
  expect tries(a) == tries_of([2, 3])
  if each(false, true) {
    erase(b)
    mint_numbers(a, "4 4 4 4 4")
    expect tries(a) == tries_of([5]) and stored_sizes(a) == [5]
  }

  a.reload()
  expect a.browser_messages().is_empty()
}

test "the browser still asks about an unsaved try after another tab's save or erase" {
  set_time_limit(2m)
  (a, b) = tabs_after_a_failed_save()
  a.type("The class's numbers", "")
  if each(false, true) { erase(b) } else { mint_numbers(b, "3 3 3 3") }
  a.reload()
  expect a.browser_messages() == ["Leave site?"]
}

// The sizes of the tries that are in storage. No two tries in a test have the same number of coins.
fn stored_sizes(tab: BrowserTab) -> List<Int> {
  saved = tab.stored(:local, "attempts") else return []
  read_attempts(saved).all.map(attempt => attempt.coins.size)
}

// The logbook as README.md gives it, with each try known by its size. Each tab has the tries that
// it couldn't save, and the one on its counter.
data Model { stored: List<Int> = [], unsaved: List<List<Int>>, shown: List<Int?> }

fn Model.listed(self, at: Int) -> List<Int> { @stored + @unsaved[at] }

fn Model.save(edit self, at: Int) {
  stored = @listed(at)
  for edit own in @unsaved { own.retain(size => not stored.has(size)) }

  @stored = stored
}

type Step = mint | redraw | erase | reload | fill_or_free

const step_odds: List<Step> = [
  :mint, :mint, :mint, :mint, :mint, :redraw, :erase, :reload, :fill_or_free, :fill_or_free,
]

test "whatever two tabs do, no save loses a stored try, brings back an erased one or stays stuck" {
  set_time_limit(3m)
  var rng = random.new(each(0..6)), is_full = false
  var model = Model { unsaved: [[], []], shown: [none, none] }
  tabs = [open_quick_page(), open_quick_page()]
  for _ in 0..30 {
    at = rng.below(2)
    tab = tabs[at]
    match step_odds[rng.below(step_odds.size)] {
      :mint => {
        size = 1 + rng.below(5)
        mint_numbers(tab, "7 ".repeat(size))
        if not model.listed(at).has(size) { model.unsaved[at].push(size) }
        if not is_full { model.save(at) }
        model.shown[at] = size
      }
      :redraw => {
        tab.click("Redraw the page's batch")
        if not is_full and model.shown[at] is some(size) and model.listed(at).has(size) {
          model.save(at)
        }
      }
      :erase => if not model.listed(at).is_empty() {
        erase(tab)
        (model.stored, model.unsaved[at], model.shown[at]) = ([], [], none)
      }
      :reload => {
        tab.reload()
        (model.unsaved[at], model.shown[at]) = ([], model.stored.last())
      }
      :fill_or_free => {
        is_full = not is_full
        for other in tabs { other.set_storage_full(is_full) }
      }
    }

    expect stored_sizes(tab) == model.stored
    expect tries(tabs[0]) == tries_of(model.listed(0))
      and tries(tabs[1]) == tries_of(model.listed(1))
  }
}
