import test_tabs { css, open_tab, wait }
import ../audio/output { Output }
import ../views/helpers { QuietOutput }

with test_tabs, Output = QuietOutput {}

fn chimed() -> List<Int> { Output.send.calls.filter_map(it => it.args.orders.chime) }

test "an ornament is played as it's drawn, with the music paused" {
  tab = open_tab("/")
  tab.click("Play")
  tab.click("Edit Run")
  tab.type("Direction", "down")
  tab.press_in("Beat 3", "delete")
  tab.click("Hear this ornament")
  wait(2s)
  expect chimed() == [0, -1, -3, -4] and tab.is_visible("Play")
}

test "an ornament is heard with Swing if that's on, and evenly if it's off" {
  // The Turn gets a fifth beat, and its third is held. The last time is that of the next note.
  (is_swung, times) = each((false, [0, 260, 780, 1040, 1300]), (true, [0, 346, 866, 1040, 1300]))
  tab = open_tab("/")
  tab.click("More beats")
  tab.press_in("Beat 3", "delete")
  if is_swung { tab.click("Swing") }
  tab.click("Hear this ornament")
  for at in 1..times.size {
    wait(Duration.from_ms(times[at] - times[at - 1] - 1))
    expect chimed().size == at
    wait(1ms)
    expect chimed().size == at + 1
  }
}

test "a note sounds as it's changed, unless the music is playing" {
  tab = open_tab("/")
  tab.press_in("Note 3", "up")
  tab.press_in("Beat 4", "down")
  tab.point_at(css(".pad"), 120.0, 10.0)
  tab.pointer_down()
  tab.pointer_up()
  tab.click("Play")
  tab.press_in("Note 3", "up")
  expect chimed() == [4, -2, 6]
}
