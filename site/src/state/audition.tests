import test_tabs { css, open_tab, wait }
import ../audio/output { Output }
import ../views/helpers { QuietOutput }

with test_tabs, Output = QuietOutput {}

fn chimed() -> List<Int> { Output.send.calls.filter_map(it => it.args.orders.chime) }

test "an ornament is played as it's drawn, with the music paused" {
  tab = open_tab("/")
  tab.click("Play")
  tab.click("Edit Run")
  tab.type("Direction", "down")
  tab.press_in("Beat 3", "delete")
  tab.click("Hear this ornament")
  wait(2s)
  expect chimed() == [0, -1, -3, -4] and tab.is_visible("Play")
}

test "a note sounds as it's changed, unless the music is playing" {
  tab = open_tab("/")
  tab.press_in("Note 3", "up")
  tab.press_in("Beat 4", "down")
  tab.point_at(css(".pad"), 120.0, 10.0)
  tab.pointer_down()
  tab.pointer_up()
  tab.click("Play")
  tab.press_in("Note 3", "up")
  expect chimed() == [4, -2, 6]
}
