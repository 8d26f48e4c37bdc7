// Steps that the page tests share.
import test_tabs { BrowserTab, open_tab, wait }

pub fn open_street(name: Str) -> BrowserTab {
  tab = open_tab("/")
  tab.click("Streets")
  tab.click(name)
  tab
}

// Presses a button that spends the day, and waits for the next morning.
pub fn spend_day(tab: BrowserTab, button: Str) {
  tab.click(button)
  wait(6s)
}
