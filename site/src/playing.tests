// What the page tests share.
import test_tabs { BrowserTab, css, open_tab }

pub fn begin_reign(number: Int) -> BrowserTab {
  tab = open_tab("/")
  tab.type("Reign number", "{number}")
  tab.click("Take up your post")
  tab
}
