// These tests follow a tab whose save has failed, while another tab goes on using the logbook.
import test_tabs { BrowserTab, css }
import ./visits { mint_numbers, open_still_page }

with test_tabs

// No two tries in a test have the same number of coins.
fn listed_sizes(tab: BrowserTab) -> List<Int> {
  tab.texts(css("li + li .entry .name small"))
    .map(size => size.cut(' ').0.to_int() else panic("{size}"))
}

// Tab A has saved `11 11` and failed to save `22 22 22`, and there's room again.
fn tabs_after_a_failed_save() -> (BrowserTab, BrowserTab) {
  (a, b) = (open_still_page(width: 320), open_still_page(width: 320))
  mint_numbers(a, "11 11")
  a.set_storage_full(true)
  mint_numbers(a, "22 22 22")
  a.set_storage_full(false)
  (a, b)
}

fn erase(tab: BrowserTab) {
  tab.click("Start a new class")
  tab.click("Erase")
}

test "once there's room, a mint saves the stored tries, then the unsaved ones, then the new one" {
  set_time_limit(2m)
  (a, b) = tabs_after_a_failed_save()
  expect a.is_visible("Your changes couldn't be saved on this device.")
  mint_numbers(b, "3 3 3 3")
  mint_numbers(a, "4 4 4 4 4")
  expect listed_sizes(a) == [2, 4, 3, 5] and listed_sizes(b) == [2, 4, 3, 5]
  expect not a.is_visible("Your changes couldn't be saved on this device.")
  a.reload()
  expect a.browser_messages().is_empty() and listed_sizes(a) == [2, 4, 3, 5]
}

test "another tab's erase takes the stored tries for good, and leaves the unsaved ones" {
  set_time_limit(2m)
  (a, b) = tabs_after_a_failed_save()
  erase(b)
  expect listed_sizes(a) == [3] and a.stored_keys(:local).is_empty()
  mint_numbers(a, "4 4 4 4 4")
  a.reload()
  expect listed_sizes(a) == [3, 5] and a.stored_keys(:local) == ["attempts"]
  expect a.stored(:local, "attempts")?.contains(`"11"`) == false
}
