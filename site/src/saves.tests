// How the page tests read and write the browser's save. The key and the layout are written out
// here, apart from reign.stet's, so that a change to either fails a test.
import json { Json }
import test_tabs { BrowserTab, open_tab }
import ./rules/chronicle { Chronicle }
import ./rules/habits { Habits }
import ./rules/houses { Painter }

const storage_key = "portrait-of-a-suitor"

data Save is Json { reign: Chronicle? = none }

pub fn save_of(reign: Chronicle?) -> Text { json.encode(Save { reign }) }

pub fn saved_text(tab: BrowserTab) -> Text? { tab.stored(:local, storage_key) }

// It's none once the keeper has resigned. A save that's missing or can't be read fails the test.
pub fn saved_reign(tab: BrowserTab) -> Chronicle? {
  text = saved_text(tab) else panic("nothing has been saved")
  json.decode<Save>(text).reign
}

pub fn saved_marks(tab: BrowserTab, painter: Painter) -> Habits {
  reign = saved_reign(tab) else panic("nobody has resigned")
  reign.notes_on(painter)
}

// Another tab saves, and this one hears of it.
pub fn hear_save(tab: BrowserTab, text: Str) { tab.store(:local, storage_key, text) }

// Another tab saves, and this one doesn't hear of it, as happens while it's frozen.
pub fn miss_save(tab: BrowserTab, text: Str) {
  tab.store(:local, storage_key, text, is_heard: false)
}

pub fn open_save(text: Str) -> BrowserTab {
  tab = open_tab("/")
  hear_save(tab, text)
  tab.reload()
  tab
}
