import json
import test_tabs { css, open_blank_tab, open_tab, role }
import ../music/presets { little_star }
import ../state/shelf { Shelf }
import ./helpers { melody }

with test_tabs

test "one's own snowflakes are listed from the newest, and editing one again adds no other" {
  tab = open_tab("/")
  tab.click("Fern")
  expect tab.is_disabled("Yours")
  tab.type("Name", "Moss")
  tab.click("Music Box")

  // It has fewer generations than a thumbnail shows.
  tab.type("Shortest note", "0")
  tab.reload()
  tab.click("Yours")
  expect tab.texts(css(".summary span")) == ["C4 G4 E4 C5 F4 A4", "C4 D4 E♭4 G4 E♭4 D4"]
  tab.click(css(".summary small", text: "Moss, Tendril"))
  expect melody(tab) == "C4 D4 E♭4 G4 E♭4 D4" and tab.value("Name") == "Moss"

  tab.type("Name", "Lichen")
  tab.click("Yours")
  expect tab.texts(css(".summary small")) == ["Lichen, Tendril", "Arpeggio, Passing note, Curl"]
}

test "a long menu fits the window, and the keys reach its oldest" {
  var full = Shelf { designs: List.filled(50, little_star) }
  for at, edit design in full.designs { design.ornaments[0].name = "Number {at}" }
  tab = open_blank_tab()
  tab.store(:local, "shelf", json.encode(full))
  tab.resize(390, 700)
  tab.visit("/")
  tab.type("Name", "New")
  tab.press_in("Yours", "enter")
  menu = tab.bounding_box(role(:menu))
  expect tab.count(css(".summary")) == 51
  expect menu.y >= 0.0 and menu.y + menu.height <= 700.0 and menu.x + menu.width <= 390.0
  for key in ["end", "enter"] { tab.press(key) }
  expect tab.value("Name") == "Number 0"
}

test "fifty tries don't push out the snowflake from before them" {
  set_time_limit(120s)
  tab = open_tab("/")
  tab.type("Name", "Mine")
  for _ in 0..50 {
    tab.click("Surprise me")
    tab.type("Slow note", "30")
  }

  tab.reload()
  tab.click("Yours")
  names = tab.texts(css(".summary small"))
  expect names.size == 51 and names.last() == "Mine, Run, Lilt, Flick"
  tab.click(css(".summary small", text: "Mine, Run, Lilt, Flick"))
  expect tab.value("Name") == "Mine"
}
