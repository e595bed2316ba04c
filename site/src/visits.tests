// Steps that the page tests share.
import test_tabs { BrowserTab, css, open_blank_tab, wait }

// With reduced motion the coins land at once.
pub fn open_still_page(width: Int = 1280) -> BrowserTab {
  tab = open_blank_tab()
  tab.resize(width, 1000, pixel_ratio: 2.0)
  tab.set_reduced_motion(true)
  tab.visit("/")
  wait(100ms)
  tab
}

pub fn open_rolling_page() -> BrowserTab {
  tab = open_blank_tab()
  tab.resize(1280, 1000, pixel_ratio: 2.0)
  tab.set_frame_rate(5)
  tab.visit("/")
  wait(400ms)
  tab
}

pub fn paste_numbers(tab: BrowserTab, numbers: Str) {
  tab.type("The class's numbers", "")
  tab.paste("The class's numbers", numbers)
}

pub fn state_range(tab: BrowserTab, from: Str, to: Str) {
  tab.type("From", from)
  tab.type("To", to)
}

pub fn fields_of(tab: BrowserTab) -> List<Text> { [tab.value("From"), tab.value("To")] }

pub fn mint_numbers(tab: BrowserTab, numbers: Str) {
  paste_numbers(tab, numbers)
  tab.click("Mint the coins")
}

pub fn choose_sorting(tab: BrowserTab, title: Str) { tab.click(css("[role=tab]", showing: title)) }
