import test_tabs { BrowserTab, css, open_tab, wait }
import ../audio/output { Output }
import ../music/design { Design }
import ../music/examples { late_starter, lift_and_run, turn_until, two_lifts }
import ./helpers { QuietOutput, link_to, score_sent }

with test_tabs, Output = QuietOutput {}

// One attribute of each note in a generation's lane.
fn lane(tab: BrowserTab, generation: Int, attribute: Str) -> Text {
  notes = "[aria-label=Generations] li:nth-child({generation + 1}) rect"
  var values = List<Text>()
  for at in 1..=tab.count(css(notes)) {
    values.push(tab.attribute(css("{notes}:nth-of-type({at})"), attribute) else "none")
  }

  values.join(" ")
}

fn heard() -> List<Int> { score_sent().parts.map(it => it.generation) }

test "a lane shows each note's time and pitch" {
  tab = open_tab("/")
  tab.click("Use Lilt")
  tab.click("Use Flick")

  // The turn is 0, 1, 0, -1, on a scale that runs from 1 at y = 3 to -1 at y = 35.
  expect tab.is_visible("Repeated note: Turn decorates it in generation 1.")
  expect lane(tab, 0, "y") == "19" and lane(tab, 0, "width") == "239.5"
  expect lane(tab, 1, "y") == "19 3 19 35" and lane(tab, 1, "x") == "0 60 120 180"

  // The last side runs down from 4 to the first note, which is 0.
  tab.click("Go to note 6")
  expect tab.is_visible("Down 4 steps: Run decorates it in generation 1.")
  expect lane(tab, 1, "y") == "3 11 19 27"
  expect tab.attribute(css("li:first-child circle.original"), "cy") == "37"
  expect lane(tab, 1, "fill") == "#c4b5fd #c4b5fd #c4b5fd #c4b5fd"

  tab.click("Go to note 4")
  expect tab.is_visible("Up 1 step: no ornament fits, of those that are switched on.")

  // Five notes become four each, and then one more does.
  expect tab.texts(css(".size")) == ["6 notes", "21 notes", "24 notes"]
}

test "the lanes swing, on every side" {
  tab = open_tab(link_to(two_lifts))
  expect lane(tab, 1, "x") == "0 120" and lane(tab, 2, "x") == "0 60 120 180"
  tab.click("Swing")

  // A lane's 240 units are 5.4 s.
  for note in 1..=6 {
    tab.click("Go to note {note}")
    seconds = [1, 2].map(
      generation => lane(tab, generation, "x")
        .words()
        .list()
        .map(x => ((x.to_float() else panic("It isn't a number.")) * 5.4 / 240.0).to_fixed(3))
        .join(" ")
    )

    expect seconds == ["0.000 3.600", "0.000 2.400 3.600 4.800"]
  }
}

test "the line above the lanes names the first to decorate a slow note, or says why none does" {
  var crowded = turn_until(1)
  crowded.division = 1
  (design, note, story) = each(
    (lift_and_run, 1, "Up 1 step: Lift decorates it in generation 1."),
    (lift_and_run, 2, "Up 3 steps: Run decorates it in generation 2."),
    (lift_and_run, 3, "Repeated note: no ornament fits."),
    (late_starter, 1, "Repeated note: Late decorates it in generation 3."),
    (turn_until(8), 1, "Repeated note: Flick decorates it in generation 9."),
    (turn_until(none), 1, "Repeated note: Turn wins, but adds no notes."),
    (crowded, 1, "Repeated note: Turn and Flick win in different generations, but add no notes."),
    (Design { ..late_starter, division: 1 }, 1, "Repeated note: Late wins, but adds no notes."),
  )
  tab = open_tab(link_to(design))
  tab.click("Go to note {note}")
  expect tab.texts(css(".story")) == [story]
}

test "the lanes follow the music round the hexagon" {
  tab = open_tab("/")
  tab.type("Slow note", "20")
  tab.click("Go to note 6")
  tab.click("Play")
  expect Output.send.calls[0].args.orders.jump == 11.0
  wait(5s)
  expect tab.attribute("Go to note 2", "aria-pressed") == "true"
  expect tab.name_of(css(".bead.sounding")) == "Note 2"

  // It's halfway along a lane of 240, less the frame or two that it took to start.
  line = tab.attribute(css("li:first-child .playhead"), "d") else panic("There's no playhead.")
  expect line.replace("M", "").cut(' ').0.to_float() is some(x) and 115.0 < x <= 120.0
}

test "only the generations that are ticked are played" {
  tab = open_tab("/")
  tab.click("Play")
  tab.click("Hear generation 1")
  expect heard() == [0, 2, 3, 4] and tab.count(css(".crystals .silent")) == 1
  tab.click("Solo generation 1")
  expect heard() == [1] and not tab.is_checked("Hear generation 0")
  tab.click("Hear generation 3")
  expect heard() == [1, 3]
  for _ in 0..2 { tab.click("Solo generation 2") }
  expect heard() == [0, 1, 2, 3, 4]
}

test "a solo stays alone as generations are added, and lapses while its own is gone" {
  tab = open_tab("/")
  tab.click("Play")
  tab.type("Shortest note", "3")
  tab.click("Solo generation 1")
  tab.type("Shortest note", "10")
  expect heard() == [1]
  tab.type("Shortest note", "0")
  expect heard() == [0]
}

test "a generation that's left out has no lane or sound, and later ones keep their instruments" {
  tab = open_tab(link_to(late_starter))
  expect tab.texts(css(".mixer label")) == ["0 · Bass", "3 · Celesta", "4 · Glitter"]
  expect tab.texts(css(".size")) == ["6 notes", "12 notes", "24 notes"]
  expect tab.count(css("[aria-label=Generations] .quiet")) == 0
  tab.click("Play")
  expect heard() == [0, 3, 4]
  tab.click("Hear generation 3")
  expect score_sent().parts.map(it => (it.generation, it.place, it.notes.size))
    == [(0, 0, 6), (4, 2, 24)]
}

test "a mute or a solo stays with its number while that generation is left out" {
  tab = open_tab("/")
  tab.click("Play")
  tab.click("Hear generation 2")
  tab.visit(link_to(late_starter))
  tab.click("Hear generation 4")
  expect heard() == [0, 3]
  tab.click("Little Star")
  expect heard() == [0, 1, 3]

  (soloist, meanwhile) = each((1, "0 3 4"), (3, "3"))
  tab.click("Solo generation {soloist}")
  tab.click("Undo")
  expect heard().map(it => "{it}").join(" ") == meanwhile
  tab.click("Redo")
  expect heard() == [soloist]
}
