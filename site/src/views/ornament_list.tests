import test_tabs { BrowserTab, css, open_tab, role }
import ../audio/output { Output }
import ../music/design { Design }
import ../music/examples { ornament_for, six_cs }
import ../picture/path_reading { points_in }
import ./helpers { QuietOutput, link_to, path_at, score_sent }

with test_tabs, Output = QuietOutput {}

fn verdict(tab: BrowserTab, interval: Int) -> Text {
  tab.name_of(css(".winners li:nth-child({interval + 8})"))
}

test "a new, more specific ornament takes its intervals from the old one" {
  tab = open_tab("/")
  expect verdict(tab, 1) == "Up 1 step: Lilt"
  tab.click("New ornament")
  tab.type("Name", "Wisp")
  expect tab.texts(css(".selected .words")) == ["Wisp for a step up"]
  expect [-1, 0, 1].map(it => verdict(tab, it))
    == ["Down 1 step: Lilt", "Repeated note: Turn", "Up 1 step: Wisp"]

  tab.type("Interval", "a wide leap")
  tab.type("Direction", "down")
  expect [-5, -4, 5].map(it => verdict(tab, it))
    == ["Down 5 steps: Wisp", "Down 4 steps: Run", "Up 5 steps: Run"]
  expect tab.texts(css(".winners .fits")) == ["7", "6", "5"]
}

// The winners from seven steps down to seven up, with a dash for each interval that stays plain.
fn strip(tab: BrowserTab) -> Text {
  verdicts = List.filled_by(15, at => verdict(tab, at - 7))
  verdicts.map(it => it.cut(':').1?.trim() else "").join(" ").replace("stays plain", "-")
}

fn first_generation(tab: BrowserTab) -> Text {
  tab.click("Play")
  score = score_sent()
  score.parts[1].notes.map(it => score.scale.note_name(it.pitch)).join(" ")
}

test "a run for a leap beats a catch-all for any interval up" {
  rise = ornament_for(:anything, [3], going: :up, name: "Rise")
  run = ornament_for(:leap, [2], name: "Run")
  tab = open_tab(link_to(Design { ..six_cs(2, [rise, run]), melody: [0, 4, 5, 5, 5, 0] }))
  expect first_generation(tab) == "C4 E4 G4 B4 A4 A4 A4 F4 C4"
  expect strip(tab) == "Run Run Run Run Run - - - Rise Rise Run Run Run Run Run"
}

test "a wide leap either way beats a leap up" {
  climb = ornament_for(:leap, [2], going: :up, name: "Climb")
  vault = ornament_for(:wide_leap, [6], name: "Vault")
  tab = open_tab(link_to(Design { ..six_cs(2, [climb, vault]), melody: [0, 5, 5, 2, 2, 2] }))
  expect first_generation(tab) == "C4 B4 A4 A4 E4 E4 E4"
  expect strip(tab) == "Vault Vault Vault - - - - - - - Climb Climb Vault Vault Vault"
}

test "an ornament that's switched off leaves its intervals to the next best" {
  tab = open_tab("/")
  tab.click("Use Turn")
  expect verdict(tab, 0) == "Repeated note: Flick" and tab.is_visible("It's switched off.")
  tab.click("Use Flick")
  expect verdict(tab, 0) == "Repeated note: stays plain"
}

test "each card counts the notes that its ornament has decorated" {
  tab = open_tab("/")
  tab.click("Use Lilt")
  tab.click("Use Flick")

  // There are three repeats and two leaps, and the shorter run begins with one more repeat.
  expect tab.texts(css(".uses")) == ["×4", "×2", "×0", "×0"]
}

test "an ornament that loses a tie says so" {
  tab = open_tab("/")
  tab.click("Edit Flick")
  tab.type("Interval", "a step")
  expect tab.is_visible("Other ornaments win every interval that it fits.")
}

test "a name is typed as one step, and a blank one still has a card" {
  tab = open_tab("/")
  tab.type("Name", "Twirl")
  tab.click("Undo")
  expect tab.value("Name") == "Turn"
  tab.type("Name", " ")
  expect tab.is_visible("Edit Unnamed")
}

test "every ornament can be deleted, and brought back" {
  tab = open_tab("/")
  tab.click("Edit Flick")
  for _ in 0..4 { tab.click("Delete this ornament") }
  expect tab.is_visible(role(:img, "A snowflake of 6 notes"))
    and tab.has_text(css(".empty"), "no ornaments")
  tab.click("Undo")
  expect tab.value("Name") == "Turn"
}

test "there's room for eight ornaments, and undoing the last selects another" {
  tab = open_tab("/")
  for _ in 0..4 { tab.click("New ornament") }
  expect tab.is_disabled("New ornament") and tab.value("Name") == "Ornament 8"
  tab.click("Undo")
  expect tab.value("Name") == "Ornament 7"
}

test "a new ornament doesn't take another's name" {
  tab = open_tab("/")
  for button in ["New ornament", "Edit Turn", "Delete this ornament", "New ornament"] {
    tab.click(button)
  }

  expect tab.texts(css(".words strong")) == ["Run", "Lilt", "Flick", "Ornament 5", "Ornament 6"]
}

test "the sixth new ornament isn't beaten by the first five" {
  tab = open_tab("/")
  for _ in 0..4 { tab.click("Delete this ornament") }
  for _ in 0..6 { tab.click("New ornament") }
  expect not tab.is_visible("Other ornaments win every interval that it fits.")
}

test "the list shows any range but the default" {
  tab = open_tab("/")
  for (name, first, last) in [("Run", "1", "8"), ("Lilt", "3", "the end"), ("Flick", "2", "2")] {
    tab.click("Edit {name}")
    tab.type("First generation", first)
    tab.type("Last generation", last)
  }

  tab.click("New ornament")
  expect tab.texts(css(".words")) == [
    "Turn for a repeated note",
    "Run for a leap in generations 1 to 8",
    "Lilt for a step in generations 3 to the end",
    "Flick for any interval in generation 2",
    "Ornament 5 for a step up",
  ]
}

test "a long name hides neither the interval nor the range" {
  tab = open_tab("/")
  tab.type("Name", "W".repeat(20))
  tab.type("First generation", "3")
  for width in [340, 1280] {
    tab.resize(width, 800)
    words = tab.bounding_box(css(".selected .words"))
    expect not tab.overflows_horizontally(css(".selected .words"))
    for at in 1..=2 {
      detail = tab.bounding_box(css(".selected .words small:nth-of-type({at})"))
      expect detail.width > 80.0 and detail.x + detail.width <= words.x + words.width + 0.5
    }
  }
}

test "Swing changes the snowflake, and leaves the little crystals and the pad even" {
  tab = open_tab("/")
  drawings = [
    ".crystals [data-generation='1'] .facets",
    ".ornaments li.selected svg path",
    ".pad .contour",
  ]
  expect_even_turn(tab)
  before = drawings.map(it => path_at(tab, it))
  tab.click("Swing")
  expect_even_turn(tab)
  after = drawings.map(it => path_at(tab, it))
  expect after[0] != before[0] and after[1..] == before[1..]
}

fn expect_even_turn(tab: BrowserTab) {
  // The outline goes out along one flank to the tip, and back along the other.
  corners = points_in(path_at(tab, ".ornaments li.selected svg path"))
  expect corners.map(it => it.x) == [0.0, 25.0, 50.0, 75.0, 100.0, 75.0, 50.0, 25.0, 0.0]
  expect corners.max_by(it => it.y.abs())?.x == 25.0

  bars =
    [2, 3, 4].map(it => tab.attribute(css(".pad [aria-label='Beat {it}'] .drawn"), "x") else "")
  expect bars == ["92", "152", "212"]
}
