import test_tabs { css, open_blank_tab, open_tab, wait }
import ../audio/output { Output }
import ../music/presets { Preset }
import ./helpers { QuietOutput, melody, open_on_phone, score_sent, swipe }

with test_tabs, Output = QuietOutput {}

test "the shortest note decides how far decoration goes" {
  tab = open_tab("/")
  tab.type("Slow note", "60")
  tab.type("Shortest note", "3")
  expect tab.texts(css(".settings small")) == ["1/4 · 1500 ms", "6.0 s"]
  expect tab.texts(css(".size")) == ["6 notes", "23 notes"]

  // Now there's only room for the three beats of the Lilt.
  tab.type("Shortest note", "2")
  expect tab.texts(css(".size")) == ["6 notes", "8 notes"]
  expect tab.is_visible("Repeated note: Turn wins, but adds no notes.")
}

test "the slider shows the design's shortest note, and reaches both ends" {
  tab = open_tab("/")
  expect tab.value("Shortest note") == "12" and tab.is_visible("1/96 · 50 ms")
  tab.type("Shortest note", "13")
  expect tab.is_visible("1/128 · 38 ms")
  tab.type("Shortest note", "0")
  expect tab.is_visible("1/1 · 4800 ms") and tab.texts(css(".size")) == ["6 notes"]
}

test "the lanes and the pad name their notes in the chosen scale" {
  tab = open_tab("/")
  tab.type("Scale", "Major")
  expect tab.texts(css(".sides button")).join(" ") == "C4 C4 F4 F4 G4 G4"
  expect tab.texts(css(".pad text")).join(" ") == "G3 A3 B3 C4 D4 E4 F4 G4 A4 B4"
  tab.click("Edit Run")
  tab.type("Direction", "down")
  expect tab.texts(css(".pad text")).join(" ") == "F4 E4 D4 C4 B3 A3 G3 F3 E3 D3"
  expect tab.attribute("Beat 2", "aria-valuetext") == "B3"
}

test "the scale, the speed and the doubling reach the synthesizer" {
  tab = open_tab("/")
  tab.click("Play")
  expect score_sent().is_doubled
  tab.type("Scale", "Lydian")
  tab.type("Slow note", "25")
  tab.click("Octaves")
  expect melody(tab) == "C4 C4 F♯4 F♯4 G4 G4"
  score = score_sent()
  expect score.scale == :lydian and score.slow_note_seconds == 2.5 and not score.is_doubled
}

test "the keyboard can find out what Octaves does" {
  tab = open_tab("/")
  tab.press_in("Scale", "tab")
  wait(1s)
  expect tab.is_visible("Doubles the slow generations lower, and the quick ones higher")
}

test "Swing is switched by mouse or keyboard, and each switch is one step for Undo" {
  tab = open_tab("/")
  tab.click("Swing")
  expect tab.is_checked("Swing")
  tab.press_in("Octaves", "tab")
  tab.press("space")
  expect not tab.is_checked("Swing") and tab.is_focused("Swing")
  tab.press("ctrl+z")
  expect tab.is_checked("Swing")
  tab.press("ctrl+z")
  expect not tab.is_checked("Swing") and tab.is_disabled("Undo")
}

test "Swing fits on a phone, and is switched by a tap" {
  tab = open_blank_tab()
  tab.add_touch_screen()
  tab.resize(340, 700)
  tab.visit("/")
  tab.tap("Swing")
  expect tab.is_checked("Swing") and not tab.overflows_horizontally(css(".settings"))
}

test "Swing is off in each preset and in a surprise" {
  tab = open_tab("/")
  for title in Preset.all.map(it => "{it.title}") + ["Surprise me"] {
    tab.click("Swing")
    expect tab.is_checked("Swing")
    tab.click(title)
    expect not tab.is_checked("Swing")
  }
}

test "a swipe up from a slider scrolls the page, and changes nothing" {
  tab = open_on_phone()
  tab.tap("Swing")
  shelf = tab.stored(:local, "shelf")
  for slider in ["Shortest note", "Slow note", "Volume"] {
    expect swipe(tab, slider, 0.1, [(0.0, -80.0)])
  }

  expect tab.texts(css(".settings small")) == ["1/96 · 50 ms", "4.8 s"]
  expect tab.value("Volume") == "80" and tab.stored(:local, "shelf") == shelf
  tab.tap("Undo")
  expect not tab.is_checked("Swing") and tab.is_disabled("Undo")
}

test "a finger sets a slider by a sideways drag or a tap, and each is one step for Undo" {
  tab = open_on_phone()
  width = tab.bounding_box("Shortest note").width
  tab.finger_down("Shortest note", width * 0.9, 12.0)
  tab.finger_move("Shortest note", width * 0.54, 12.0)
  expect tab.is_visible("1/16 · 300 ms")
  tab.finger_up()
  expect tab.stored(:local, "shelf") is some(shelf) and shelf.contains(`"division":16`)

  swipe(tab, "Shortest note", 0.1, [])
  expect tab.is_visible("1/2 · 2400 ms")
  for shown in ["1/16 · 300 ms", "1/96 · 50 ms"] {
    tab.tap("Undo")
    expect tab.is_visible(shown)
  }

  expect tab.is_disabled("Undo")
  tab.tap("Volume")
  expect tab.value("Volume") == "50"
}
