import test_tabs { css, open_tab, wait }
import ../audio/output { Output }
import ../music/examples { late_starter }
import ./helpers { QuietOutput, link_to, score_sent }

with test_tabs, Output = QuietOutput {}

const grown = css(".crystals .grown")

test "growing starts from the bare hexagon, and adds a generation at each corner" {
  tab = open_tab("/")
  tab.set_frame_rate(4)
  expect tab.count(grown) == 4
  tab.click("Hear it grow")
  wait(4s)
  expect tab.count(grown) == 0
  wait(1s)
  expect tab.count(grown) == 1
  wait(5s)
  expect tab.count(grown) == 2

  // A second press starts again.
  tab.click("Hear it grow")
  wait(1s)
  expect tab.count(grown) == 0
}

test "growing doesn't wait for a generation that's left out" {
  tab = open_tab(link_to(late_starter))
  tab.set_frame_rate(4)
  tab.click("Hear it grow")
  expect score_sent().parts.map(it => (it.generation, it.place)) == [(0, 0), (3, 1), (4, 2)]

  // A slow note lasts four seconds.
  wait(3s)
  expect tab.count(grown) == 0
  wait(2s)
  expect tab.attribute(grown, "data-generation") == "3"
  wait(2s)
  expect tab.count(grown) == 1
  wait(2s)
  expect tab.count(grown) == 2 and tab.is_visible("Drag a gold note to change the tune.")
}

test "pausing holds the growth, and playing goes on from there" {
  tab = open_tab("/")
  tab.set_frame_rate(4)
  tab.click("Hear it grow")
  wait(3s)
  tab.click("Pause")
  wait(1m)
  expect tab.count(grown) == 0
  tab.click("Play")
  wait(3s)
  expect tab.count(grown) == 1
}

test "the synthesizer is told what the controls say" {
  tab = open_tab("/")
  expect Output.send.calls.is_empty()
  tab.click("Hear it grow")
  first = Output.send.calls[0].args.orders
  expect first.is_playing and first.jump == 0.0 and first.score?.parts.size == 5

  tab.type("Volume", "50")
  tab.click("Pause")
  latest = Output.send.calls[Output.send.calls.size - 1].args.orders
  expect not latest.is_playing and latest.volume == 0.25 and latest.jump is none
}

test "the picture follows the sound's clock" {
  tab = open_tab("/")
  Output.send.answer_next(:reached(3.1, 0.9))
  tab.click("Hear it grow")

  // The ear is a fifth of a slow note behind, so the third generation hasn't been heard yet.
  expect tab.count(grown) == 2
}

test "a browser that won't make sound is owned up to" {
  tab = open_tab("/")
  Output.send.answer_next(:broken)
  tab.click("Play")
  expect tab.has_text(css(".alert"), "wouldn't start the sound")
}

test "an edit shows the whole snowflake if the growing is paused, and otherwise lets it go on" {
  tab = open_tab("/")
  tab.click("Hear it grow")
  tab.click("Music Box")
  expect tab.count(grown) == 0 and tab.is_visible("First, the plain melody…")
  tab.click("Pause")
  tab.click("Fern")
  expect tab.count(grown) == 3 and tab.is_visible("Drag a gold note to change the tune.")
}
