import test_tabs { css, open_tab }
import ../audio/output { Output }
import ./helpers { QuietOutput, melody, score_sent }

with test_tabs, Output = QuietOutput {}

test "the shortest note decides how far decoration goes" {
  tab = open_tab("/")
  tab.type("Slow note", "60")
  tab.type("Shortest note", "3")
  expect tab.texts(css(".settings small")) == ["1/4 · 1500 ms", "6.0 s"]
  expect tab.texts(css(".size")) == ["6 notes", "23 notes"]

  // Now there's only room for the three beats of the Lilt.
  tab.type("Shortest note", "2")
  expect tab.texts(css(".size")) == ["6 notes", "8 notes"]
  expect tab.is_visible("Repeated note: Turn wins, but adds no notes.")
}

test "the scale, the speed and the doubling reach the synthesizer" {
  tab = open_tab("/")
  tab.click("Play")
  expect score_sent().is_doubled
  tab.type("Scale", "Lydian")
  tab.type("Slow note", "25")
  tab.click("Octaves")
  expect melody(tab) == "C4 C4 F♯4 F♯4 G4 G4"
  score = score_sent()
  expect score.scale == :lydian and score.slow_note_seconds == 2.5 and not score.is_doubled
}
