import test_tabs { css, open_tab, wait }
import ../music/design { Design }
import ../music/examples { swung }
import ../music/presets { Preset, little_star }
import ../views/helpers { QuietOutput, score_sent }

with test_tabs, Output = QuietOutput {}

fn is_being_played(design: Design) -> Bool {
  score = score_sent()
  score.parts.map(it => (it.generation, it.notes))
      == design.generations().map(it => (it.number, it.notes))
    and score.scale == design.scale
}

test "the synthesizer gets the very notes that the rules are proved of, after each change" {
  tab = open_tab("/")
  tab.click("Play")
  expect is_being_played(little_star)
  tab.press_in("Note 6", "up")
  expect is_being_played(Design { ..little_star, melody: [0, 0, 3, 3, 4, 5] })
  tab.click("Undo")
  expect is_being_played(little_star)
  for preset in Preset.all {
    tab.click(preset.title)
    expect is_being_played(preset.design)
  }
}

test "switching Swing while the music plays sends the new notes at once, with no jump" {
  tab = open_tab("/")
  tab.set_frame_rate(4)
  tab.click("Play")
  wait(6s)
  for is_on in [true, false] {
    tab.click("Swing")
    expect is_being_played(swung(little_star, is_on))
    expect tab.name_of(css(".bead.sounding")) == "Note 2"
  }

  expect Output.send.calls.filter_map(it => it.args.orders.jump) == [lap]
  expect Output.send.calls.all(it => it.args.orders.is_playing)
}

test "a generation keeps its own notes when an earlier one is muted" {
  tab = open_tab("/")
  tab.click("Play")
  tab.click("Hear generation 0")
  expect score_sent().parts.map(it => it.notes)
    == little_star.generations()[1..].map(it => it.notes)
}

test "a jump is sent at once, even to where the music has only just been" {
  tab = open_tab("/")
  tab.click("Hear it grow")
  wait(300ms)
  tab.click("Hear it grow")
  expect Output.send.calls.filter_map(it => it.args.orders.jump) == [0.0, 0.0]
}

test "just after a jump, the picture doesn't fall back to where the ear still is" {
  tab = open_tab("/")
  tab.click("Play")
  Output.send.answer_next(:reached(8.0, 0.2))
  tab.click("Go to note 3")
  expect tab.name_of(css(".bead.sounding")) == "Note 3"
}

test "a picture that has drifted catches up with the sound, with no control touched" {
  tab = open_tab("/")
  tab.click("Play")
  Output.send.answer_next(:reached(10.2, 0.0))
  wait(1s)
  expect tab.name_of(css(".bead.sounding")) == "Note 5"
}

// It keeps each caller waiting until the test has an answer ready.
shared type SlowOutput { ready: F64? = none }

SlowOutput is Output {
  fn unlock(self) {}

  fn send(edit self, _orders: Orders) -> Output.send {
    position = @ready.take() else return :timed_out
    :reached(position, 0.0)
  }
}

test "an answer that was on its way doesn't undo a jump, or lose an edit"
    with Output = SlowOutput {} {
  tab = open_tab("/")
  tab.click("Play")
  tab.click("Go to note 4")
  tab.click("Fern")
  expect is_being_played(little_star)
  Output.ready = lap + 5.0
  wait(100ms)
  expect tab.name_of(css(".bead.sounding")) == "Note 4"
  expect is_being_played(Preset.fern.design)
}
