import test_tabs { css, open_tab, role }
import ./views/helpers { QuietOutput, melody }

with test_tabs, Output = QuietOutput {}

test "the shortcuts do what the help says" {
  tab = open_tab("/")
  tab.press("p")
  expect tab.is_visible("Pause")
  tab.press("g")
  expect tab.count(css(".grown")) == 0
  tab.press_in("Note 1", "up")
  tab.press("ctrl+z")
  expect melody(tab).starts_with("C4")
  tab.press("ctrl+shift+z")
  expect melody(tab).starts_with("D4")
  tab.press("?")
  expect tab.is_visible(role(:dialog, "How it works"))
  tab.click("Close")
  expect not tab.is_visible(role(:dialog, "How it works"))
}

test "typing a name sets off no shortcut" {
  tab = open_tab("/")
  tab.type("Name", "spring?")
  expect tab.is_visible("Play") and tab.value("Name") == "spring?"
}

test "an Undo in the middle of a press can take away the beat or the ornament under it" {
  tab = open_tab("/")
  tab.click(each("More beats", "New ornament"))
  tab.point_at(css(".pad"), 250.0, 130.0)
  tab.pointer_down()
  for _ in 0..2 { tab.press("ctrl+z") }
  tab.pointer_up()
  expect tab.texts(css(".gallery [aria-pressed=true]")) == ["Little Star"]
}

test "the page fits a phone, a tablet and a laptop" {
  tab = open_tab("/")
  for width in [340, 800, 1100, 1280] {
    tab.resize(width, 800)
    expect not tab.overflows_horizontally(css("html"))
    expect tab.bounding_box(css(".flake")).width > 300.0
  }
}

test "nothing panics under random use" {
  set_time_limit(120s)
  open_tab("/").run_random_steps(60)
}
