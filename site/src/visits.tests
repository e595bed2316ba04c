// Steps that the page tests share.
import test_tabs { BrowserTab, TabStorageArea, css, open_blank_tab, wait }

pub const phone_width = 320

// With reduced motion the coins land at once.
pub fn open_still_page(width: Int = 1280) -> BrowserTab {
  tab = open_blank_tab()
  tab.resize(width, 1000, pixel_ratio: 2.0)
  tab.set_reduced_motion(true)
  tab.visit("/")
  wait(100ms)
  tab
}

// For a test of what fits on the narrowest phone.
pub fn open_phone_page() -> BrowserTab { open_still_page(width: phone_width) }

// For a test that doesn't depend on the width. A narrow page is quicker, since its coins are mostly
// too small to letter.
pub fn open_quick_page() -> BrowserTab { open_still_page(width: 320) }

pub fn open_rolling_page() -> BrowserTab {
  tab = open_blank_tab()
  tab.resize(1280, 1000, pixel_ratio: 2.0)
  tab.set_frame_rate(5)
  tab.visit("/")
  wait(400ms)
  tab
}

pub fn paste_numbers(tab: BrowserTab, numbers: Str) {
  tab.type("The class's numbers", "")
  tab.paste("The class's numbers", numbers)
}

pub fn state_range(tab: BrowserTab, from: Str, to: Str) {
  tab.type("From", from)
  tab.type("To", to)
}

pub fn fields_of(tab: BrowserTab) -> List<Text> { [tab.value("From"), tab.value("To")] }

pub fn mint_numbers(tab: BrowserTab, numbers: Str) {
  paste_numbers(tab, numbers)
  tab.click("Mint the coins")
}

pub fn choose_sorting(tab: BrowserTab, title: Str) { tab.click(css("[role=tab]", showing: title)) }

pub fn choose_try(tab: BrowserTab, name: Str) { tab.click(css(".entry", showing: name)) }

pub fn erase(tab: BrowserTab) {
  tab.click("Start a new class")
  tab.click("Erase")
}

// The tries that the logbook lists after the example, as in "Try 2, 3 coins, 1 to 6".
pub fn tries(tab: BrowserTab) -> List<Text> {
  var entries = List<List<Text>>()
  names = tab.texts(css(".entry .name strong"))
  for part in tab.texts(css(".entry .name > *")) {
    if names.has(part) { entries.push([]) }
    entries[entries.size - 1].push(part)
  }

  expect entries[0] == ["Example class", "200 coins", "000 to 999"]
  entries[1..].map(parts => parts.join(", "))
}

// What `tries` gives for tries of these sizes, if none has a range.
pub fn tries_of(sizes: [Int]) -> List<Text> {
  List.filled_by(sizes.size, at => "Try {at + 1}, {sizes[at].with_noun("coin", "coins")}")
}

// A closed tab can't be questioned, but the browser asks in the same way before a reload.
pub fn asks_before_leaving(tab: BrowserTab) -> Bool {
  tab.reload()
  tab.browser_messages() == ["Leave site?"]
}

pub fn notices(tab: BrowserTab) -> List<Text> { tab.texts(css("[aria-label=Logbook] .warning")) }

// Whether the text is anywhere in the storage that outlasts the tab.
pub fn is_stored(tab: BrowserTab, text: Str) -> Bool {
  lasting: List<TabStorageArea> = [:local, :device, :unsent]
  lasting.any(
    area => tab.stored_keys(area).any(key => tab.stored(area, key)?.contains(text) == true)
  )
}

pub fn open_logbook(saved: Str) -> BrowserTab {
  tab = open_quick_page()
  tab.store(:local, "attempts", saved)
  tab.reload()
  tab
}
