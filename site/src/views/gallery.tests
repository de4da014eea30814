import test_tabs { css, open_tab }
import ./helpers { melody }

with test_tabs

test "a preset replaces the design, and Undo brings back one's own" {
  tab = open_tab("/")
  tab.type("Name", "Mine")
  expect tab.count(css(".gallery [aria-pressed=true]")) == 0
  for _ in 0..2 { tab.click("First Frost") }
  expect melody(tab) == "C5 G4 A♭4 E♭4 F4 G4"
  expect tab.texts(css(".gallery [aria-pressed=true]")) == ["First Frost"]
  tab.click("Undo")
  expect tab.value("Name") == "Mine"
}

test "each surprise is different" {
  tab = open_tab("/")
  tab.click("Surprise me")
  first = tab.screen()
  tab.click("Surprise me")
  expect tab.screen() != first
}
