// The ways that page tests open the page.
import test_tabs { BrowserTab, open_blank_tab, open_tab, wait }

// Opens the page in a flat calm, where nothing moves unless the test moves it.
pub fn open_calm() -> BrowserTab {
  tab = open_tab("/")
  tab.click("Calm")
  tab.set_frame_rate(10)
  tab
}

// Waits until every bird has 100, which takes until 2:10, and turns the binoculars on the Redstart.
pub fn open_rested() -> BrowserTab {
  tab = open_calm()
  tab.click("American Redstart")
  wait(130s)
  tab
}

// Opens the page in a window of this size, in the swell that a visit starts with.
pub fn open_sized(width: Int, height: Int, has_touch_screen: Bool = false) -> BrowserTab {
  tab = open_blank_tab()
  if has_touch_screen { tab.add_touch_screen() }
  tab.resize(width, height)
  tab.set_frame_rate(10)
  tab.visit("/")
  tab
}

// Opens the page in a calm, on a touch screen.
pub fn open_phone(width: Int = 390, height: Int = 664) -> BrowserTab {
  tab = open_sized(width, height, has_touch_screen: true)
  tab.click("Calm")
  tab
}
