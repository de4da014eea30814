// The menu itself. What gets stored is tested in state/.
import json
import test_tabs { css, open_blank_tab, open_tab, role }
import ../music/design { Design }
import ../music/examples { late_starter, lift_and_run, ranged, turn_until }
import ../music/presets { little_star }
import ../picture/path_reading { count_shapes }
import ../state/shelf { Shelf }
import ./helpers { fern_tune, melody, path_at }
import ./yours_helpers { delete_button, listed, open_with, pick, titles }

with test_tabs

test "one's own snowflakes are listed from the newest, and editing one again adds no other" {
  tab = open_tab("/")
  tab.click("Fern")
  expect tab.is_disabled("Yours")
  tab.type("Name", "Moss")
  tab.click("Music Box")

  // It has fewer generations than a thumbnail shows.
  tab.type("Shortest note", "0")
  tab.reload()
  tab.click("Yours")
  expect tab.texts(css(".summary span")) == ["C4 G4 E4 C5 F4 A4", fern_tune]
  tab.click(css(".summary small", text: "Moss, Tendril"))
  expect melody(tab) == fern_tune and tab.value("Name") == "Moss"

  tab.type("Name", "Lichen")
  expect titles(tab) == ["Lichen, Tendril", "Arpeggio, Passing note, Curl"]
}

test "a thumbnail has its arms and their branches, however late they sprout" {
  // Lift has generations 1 and 2 to itself, and Run's two arms come after those.
  var staggered = Design { ..lift_and_run, division: 8 }
  staggered.ornaments[0] = ranged(staggered.ornaments[0], 1, last: 2)
  staggered.ornaments[0].drawing = [1]
  staggered.ornaments[1] = ranged(staggered.ornaments[1], 5, last: 5)
  (design, crystals) = each((late_starter, 6 + 24), (turn_until(8), 6), (staggered, 1 + 2 + 2))
  tab = open_blank_tab()
  tab.store(:local, "shelf", json.encode(Shelf { designs: [design] }))
  tab.visit("/")
  tab.click("Yours")
  var outlines = ""
  for at in 1..=design.ornaments.size {
    outlines.add(path_at(tab, ".entry .thumbnail path:nth-child({at})"))
  }

  expect count_shapes(outlines) == crystals
}

test "a long menu fits the window, and the keys reach its oldest" {
  var full = Shelf { designs: List.filled(50, little_star) }
  for at, edit design in full.designs { design.ornaments[0].name = "Number {at}" }
  tab = open_blank_tab()
  tab.store(:local, "shelf", json.encode(full))
  tab.resize(390, 700)
  tab.visit("/")
  tab.type("Name", "New")
  tab.press_in("Yours", "enter")
  menu = tab.bounding_box(role(:menu))
  expect tab.count(css(".summary")) == 51
  expect menu.y >= 0.0 and menu.y + menu.height <= 700.0 and menu.x + menu.width <= 390.0
  for key in ["end", "up", "enter"] { tab.press(key) }
  expect tab.value("Name") == "Number 0"
}

test "a snowflake is deleted only once that's confirmed, and stays on show until it's changed" {
  tab = open_with(["A", "B", "C"])
  pick(tab, "B")
  for target in ["Yours", delete_button("B")] { tab.click(target) }
  expect tab.is_visible("C4 C4 G4 G4 A4 A4 with B, Run, Lilt, Flick will leave Yours for good.")
  if each(true, false) { tab.click("Cancel") } else { tab.press("escape") }
  expect listed(tab) == "A B C"

  tab.press_in("Yours", "enter")
  for key in ["down", "down", "down", "enter", "tab", "enter"] { tab.press(key) }
  expect tab.is_focused("Yours")
  expect listed(tab) == "A C" and tab.value("Name") == "B"
  tab.reload()
  expect listed(tab) == "A C"
  tab.type("Slow note", "30")
  expect listed(tab) == "B A C"
}

test "a finger can delete a snowflake on a phone" {
  tab = open_with(["A", "W".repeat(20)])
  tab.resize(340, 700)
  tab.tap("Yours")
  button = tab.bounding_box(delete_button("W".repeat(20)))
  expect button.width >= 40.0 and button.height >= 40.0 and button.x + button.width <= 340.0
  for target in [delete_button("W".repeat(20)), "Delete"] { tab.tap(target) }
  expect listed(tab) == "A"
}

test "the snowflake that was asked about is deleted, though another tab has moved the rest" {
  (first, second) = (open_with(["A", "B", "C"]), open_tab("/"))
  for target in ["Yours", delete_button("B")] { first.click(target) }
  (edited, left) = each(("C", "Edited A"), ("B", "Edited A C"))
  pick(second, edited)
  second.type("Name", "Edited")
  first.click("Delete")
  expect listed(first) == left and listed(second) == left
}

test "of two that are alike, only the one that's picked is deleted" {
  tab = open_with(["A", "B", "A"])
  tab.press_in("Yours", "enter")
  (keys, left) = each(("down", "B A"), ("end", "A B"))
  for key in [keys, "enter", "tab", "enter"] { tab.press(key) }
  expect listed(tab) == left
}
