// Helps a test to fill Yours, read it and use it, as a person would.
import test_tabs { BrowserTab, css, open_tab }

// Yours lists them in this order. Each is Little Star, with its first ornament renamed.
pub fn open_with(names: [Str]) -> BrowserTab {
  tab = open_tab("/")
  for name in names.reversed() {
    tab.click("Little Star")
    tab.type("Name", name)
  }

  tab
}

// Opens the menu, reads the parts of it that match, and shuts it again.
fn read_menu(tab: BrowserTab, selector: Str) -> List<Text> {
  if tab.is_disabled("Yours") { return [] }
  tab.click("Yours")
  found = tab.texts(css(selector))
  tab.press("escape")
  found
}

// Each entry's melody, from the newest.
pub fn tunes(tab: BrowserTab) -> List<Text> { read_menu(tab, ".summary span") }

// Each entry's ornaments, as in "Turn, Run, Lilt, Flick".
pub fn titles(tab: BrowserTab) -> List<Text> { read_menu(tab, ".summary small") }

// What Yours says about what it can't list.
pub fn remarks(tab: BrowserTab) -> List<Text> { read_menu(tab, ".unreadable") }

// The tests know a snowflake by its first ornament's name.
fn names_in_yours(tab: BrowserTab) -> List<Text> { titles(tab).map(it => it.cut(',').0) }

// Those names on one line, as in "A B C".
pub fn listed(tab: BrowserTab) -> Text { names_in_yours(tab).join(" ") }

// The name of the snowflake that a new tab opens on, and then those in its Yours.
pub fn names_at_next_visit() -> List<Text> {
  tab = open_tab("/")
  [tab.value("Name")] + names_in_yours(tab)
}

// This and the two below are for an entry that's Little Star under another name.
pub fn pick(tab: BrowserTab, name: Str) {
  tab.click("Yours")
  tab.click(css(".summary small", text: "{name}, Run, Lilt, Flick"))
}

pub fn delete_button(name: Str) -> Text { "Delete C4 C4 G4 G4 A4 A4 with {name}, Run, Lilt, Flick" }

pub fn delete(tab: BrowserTab, name: Str) {
  for target in ["Yours", delete_button(name), "Delete"] { tab.click(target) }
}
