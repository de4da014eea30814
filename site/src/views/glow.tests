import test_tabs { css, open_tab, wait }
import ../audio/output { Output }
import ../music/examples { lift_and_run }
import ../picture/path_reading { count_shapes }
import ./helpers { QuietOutput, link_to, path_at }

with test_tabs, Output = QuietOutput {}

test "the sparks are where the music is, in the generations that are heard" {
  tab = open_tab("/")
  tab.click("Hear generation 2")
  tab.click("Play")

  // Halfway through the first note, the spark is in the middle of the top side.
  wait(2400ms)
  x = tab.attribute(css(".glow circle"), "cx")?.to_float() else panic("There's no spark.")
  expect x.abs() < 2.0
  expect tab.attribute(css(".glow [data-generation='1'] .lit"), "d")?.contains("L0.0 -309.1")
    == true
  expect [1, 2, 3].map(it => tab.count(css(".glow [data-generation='{it}']:not(.past)")))
    == [1, 0, 1]

  tab.click("Pause")
  expect tab.count(css(".glow")) == 0
}

test "while it grows, only the generations that have joined are lit" {
  tab = open_tab("/")
  tab.set_frame_rate(4)
  tab.click("Hear it grow")
  wait(6s)
  expect [1, 2, 3].map(it => tab.count(css(".glow [data-generation='{it}']:not(.past)")))
    == [1, 0, 0]
  expect tab.count(css("[aria-label=Generations] .quiet")) == 3
}

test "a crystal that sprouts late has sparks as it plays" {
  tab = open_tab(link_to(lift_and_run))
  tab.click("Go to note 2")
  tab.click("Play")
  wait(1s)
  sparks = ".glow [data-generation='2'] .sparks"
  expect count_shapes(path_at(tab, sparks)) == 2
  expect tab.attribute(css(sparks), "stroke-width") == "9"
}
