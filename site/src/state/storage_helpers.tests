// Helps a test to read, change and fill the browser's storage.
import json
import test_tabs { BrowserTab, css }
import ../music/design { Design }
import ./shelf { Shelf }

pub fn stored_designs(tab: BrowserTab) -> List<Design> {
  json.decode<Shelf>(tab.stored(:local, "shelf") else "").designs
}

// A stored list with these entries, each as its JSON.
pub fn shelf_text(entries: [Text]) -> Text { `{"designs":[` + entries.join(",") + "]}" }

// The tab hears this as another tab's change.
pub fn replace_in_shelf(tab: BrowserTab, from: Str, to: Str) {
  text = tab.stored(:local, "shelf") else ""
  expect text.contains(from)
  tab.store(:local, "shelf", text.replace(from, to))
}

// This fills Chromium's real storage. Once the runtime has had its share, there's room for a few
// dozen characters, and not for a snowflake.
pub fn fill_storage(tab: BrowserTab) {
  free_storage(tab)
  used = tab.stored_keys(:local).sum(it => it.size + (tab.stored(:local, it) else "").utf16_size())
  tab.store(:local, "filler", "x".repeat(5 * 1024 * 1024 - used - 200))
}

pub fn free_storage(tab: BrowserTab) { tab.store(:local, "filler", none) }

// Whether the page says that it has run out of room.
pub fn is_warning(tab: BrowserTab) -> Bool { tab.has_text(css("body"), "couldn't be saved") }
