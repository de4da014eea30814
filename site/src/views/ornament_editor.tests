import codec
import test_tabs { BrowserTab, css, open_tab }
import ../music/examples { late_lilt, ornament_for, ranged, six_cs, turn_until }
import ./helpers { link_from, link_to, link_to_json }

with test_tabs

fn set_range(tab: BrowserTab, first: Str, last: Str) {
  tab.type("First generation", first)
  tab.type("Last generation", last)
}

fn range_shown(tab: BrowserTab) -> Text { tab.texts(css(".range option:checked")).join(" to ") }

test "moving one end past the other takes the other along, in one step for Undo" {
  tab = open_tab("/")
  tab.click("Edit Run")
  expect range_shown(tab) == "1 to the end"
  set_range(tab, "2", "3")
  (end, choice, moved) = each(
    ("First generation", "5", "5 to 5"),
    ("First generation", "1", "1 to 3"),
    ("Last generation", "1", "1 to 1"),
    ("Last generation", "8", "2 to 8"),
    ("Last generation", "the end", "2 to the end"),
  )
  tab.type(end, choice)
  expect range_shown(tab) == moved
  tab.click("Undo")
  expect range_shown(tab) == "2 to 3"
  tab.click("Redo")
  expect range_shown(tab) == moved
}

test "the keys set a range, and the focus stays where it is" {
  tab = open_tab("/")
  tab.press_in("Interval", "tab")
  for key in ["down", "down", "tab", "up"] { tab.press(key) }
  expect range_shown(tab) == "3 to 8" and tab.is_focused("Last generation")
}

test "a range goes with a snowflake into Yours and its link, and an impossible one is refused" {
  tab = open_tab("/")
  tab.click("Edit Run")
  set_range(tab, "2", "3")
  tab.click("Fern")
  tab.reload()
  tab.click("Yours")
  tab.click(css(".summary small", text: "Turn, Run, Lilt, Flick"))
  tab.click("Edit Run")
  expect range_shown(tab) == "2 to 3"

  address = link_from(tab)
  friend = open_tab(address, browser: "friend")
  friend.click("Edit Run")
  expect range_shown(friend) == "2 to 3" and friend.count(css(".toast")) == 0

  sent = codec.from_base64_exact(address[2..], codec.base64_url_safe)?.utf8()
    else panic("It isn't base64.")
  impossible = each(`"first":4,"last":3`, `"first":0,"last":3`, `"first":2,"last":9`)
  friend.click("Fern")
  friend.visit(link_to_json(sent.replace(`"first":2,"last":3`, impossible)))
  expect friend.has_text(css(".toast"), "couldn't be read") and friend.value("Name") == "Frond"
}

// The generation that the strip names, and its verdict on one interval.
fn strip(tab: BrowserTab, interval: Int) -> Text {
  verdict = tab.name_of(css(".winners li:nth-child({interval + 8})"))
  "{tab.texts(css(".examined option:checked")).join("")}. {verdict}"
}

test "the strip shows one generation, which is the first of an ornament that's picked" {
  tab = open_tab("/")
  tab.click("Edit Lilt")
  expect strip(tab, 1) == "generation 1. Up 1 step: Lilt"
  tab.type("First generation", "3")
  expect strip(tab, 1) == "generation 3. Up 1 step: Lilt"
  tab.type("Winners in", "generation 2")
  expect strip(tab, 1) == "generation 2. Up 1 step: Flick"

  // Other edits leave the choice alone.
  for button in ["More beats", "Raise note 1", "Undo"] { tab.click(button) }
  expect strip(tab, -1) == "generation 2. Down 1 step: Flick"
  tab.click("Edit Lilt")
  expect strip(tab, -1) == "generation 3. Down 1 step: Lilt"
  tab.click("Edit Run")
  expect strip(tab, -1) == "generation 1. Down 1 step: Flick"
}

test "the strip goes back to the first generation of a range, however that's changed" {
  tab = open_tab(link_to(late_lilt()))
  tab.click("Edit Lilt")
  tab.type("Winners in", "generation 7")
  tab.type("Last generation", "4")
  expect tab.value("Winners in") == "3"
  tab.type("Winners in", "generation 7")
  tab.click("Undo")
  expect tab.value("Winners in") == "3"
  tab.type("Winners in", "generation 7")
  tab.click("Delete this ornament")
  expect tab.value("Winners in") == "1"
}

test "the strip can show the generations after every range has stopped" {
  tab = open_tab(link_to(turn_until(8)))
  tab.type("Winners in", "generation 8")
  expect strip(tab, 0) == "generation 8. Repeated note: Turn"
  tab.type("Winners in", "generation 9 and later")
  expect strip(tab, 0) == "generation 9 and later. Repeated note: Flick"
}

test "the note on an unused ornament gives the true reason" {
  // Broad makes skips in generation 1, and halves the notes in every generation.
  broad = ornament_for(:anything, [3], name: "Broad")
  (step, skip) = (ornament_for(:step, [1], name: "Idle"), ornament_for(:skip, [1], name: "Idle"))
  (division, idle, rival, note) = each(
    (
      1,
      ranged(skip, 1, last: 1),
      broad,
      "No interval that it fits comes up in generation 1. Try changing the melody.",
    ),
    (
      8,
      step,
      ornament_for(:anything, [1], name: "Same"),
      "No interval that it fits comes up. Try changing the melody.",
    ),
    (
      8,
      ranged(broad, 2, last: 3),
      ornament_for(:repeat, [0], name: "Turn"),
      "Of the intervals that come up in generations 2 to 3, others win all that it fits.",
    ),
    (2, skip, broad, "The shortest note leaves it nothing to decorate. It would be used at 1/4."),
    (1, skip, broad, "The shortest note leaves it nothing to decorate. It would be used at 1/4."),
    (
      8,
      ranged(broad, 5),
      broad,
      "The shortest note leaves it nothing to decorate in generations 5 to the end. It would be used at 1/32.",
    ),
    (
      8,
      ranged(broad, 8),
      broad,
      "The notes that it wins in generations 8 to the end are already too quick to have room for it.",
    ),
    (
      8,
      ranged(broad, 2, last: 3),
      ranged(broad, 2, last: 3),
      "Other ornaments win every interval that it fits in generations 2 to 3.",
    ),
    (
      8,
      ranged(ornament_for(:repeat, [none], name: "Idle"), 4),
      broad,
      "It only holds, so its intervals stay plain.",
    ),
  )
  tab = open_tab(link_to(six_cs(division, [rival, idle])))
  tab.click(css(".ornaments li:nth-child(2) button"))
  expect tab.texts(css(".unused")) == [note]
}
