import test_tabs { BrowserTab, css, open_tab }
import ../audio/output { Output }
import ./helpers { QuietOutput }

with test_tabs, Output = QuietOutput {}

fn drawn(tab: BrowserTab) -> Text {
  var names = List<Text>()
  for at in 0..tab.count(css(".pad [role=slider]")) {
    names.push(tab.attribute("Beat {at + 2}", "aria-valuetext") else "?")
  }

  names.join(" ")
}

// With four beats, each is 60 wide and the first starts at 30. C4's row is at 130, and each is 20.
fn stroke(tab: BrowserTab, points: [(F64, F64)]) {
  tab.point_at(css(".pad"), points[0].0, points[0].1)
  tab.pointer_down()
  for (x, y) in points[1..] { tab.point_at(css(".pad"), x, y) }
  tab.pointer_up()
}

test "one quick stroke draws every beat that it crosses, and is one step to undo" {
  tab = open_tab("/")
  expect drawn(tab) == "D4 C4 A3"
  stroke(tab, [(60.0, 130.0), (240.0, 10.0)])
  expect drawn(tab) == "E4 A4 D5"
  expect tab.attribute(css("[aria-label='Beat 3'] .drawn"), "x") == "152"
  expect tab.attribute(css("[aria-label='Beat 3'] .drawn"), "y") == "43"
  expect tab.attribute(css(".contour"), "d")
    == "M60.0 130.0L120.0 90.0L180.0 50.0L240.0 10.0L285.0 130.0"
  tab.click("Undo")
  expect drawn(tab) == "D4 C4 A3" and tab.is_disabled("Undo")
}

test "a tap on a note rubs it out so that the one before holds, and another brings it back" {
  tab = open_tab("/")
  stroke(tab, [(180.0, 130.0)])
  expect drawn(tab) == "D4 held A3"
  expect tab.attribute(css("[aria-label='Beat 2'] .drawn"), "width") == "116"
  stroke(tab, [(180.0, 130.0)])
  expect drawn(tab) == "D4 C4 A3"
}

test "a note that's dragged away and back stays, and one dragged off the pad stops at its edge" {
  tab = open_tab("/")
  stroke(tab, [(180.0, 130.0), (180.0, 50.0), (180.0, 130.0)])
  stroke(tab, [(120.0, 110.0), (120.0, 230.0)])
  expect drawn(tab) == "E3 C4 A3"
}

test "the first note and the next can't be drawn over" {
  tab = open_tab("/")
  stroke(tab, [(60.0, 30.0)])
  stroke(tab, [(285.0, 30.0)])
  expect tab.is_disabled("Undo")
}

test "an interrupted touch rubs nothing out, and draws no more" {
  tab = open_tab("/")
  tab.finger_down(css(".pad"), 180.0, 130.0)
  tab.cancel_touch()
  tab.point_at(css(".pad"), 120.0, 30.0)
  expect drawn(tab) == "D4 C4 A3"
}

test "an ornament for falling intervals is drawn the way up that it sounds" {
  tab = open_tab("/")
  tab.click("Edit Run")
  tab.type("Direction", "down")
  expect drawn(tab) == "A3 G3 E3"
  stroke(tab, [(120.0, 10.0)])
  tab.press_in("Beat 4", "up")
  expect drawn(tab) == "G4 G3 G3"
}

test "the keys draw too, and an ornament has from two to six beats" {
  tab = open_tab("/")
  tab.press_in("Beat 2", "up")
  tab.press_in("Beat 3", "delete")
  for _ in 0..2 { tab.click("More beats") }
  expect drawn(tab) == "E4 held A3 C4 C4" and tab.is_disabled("More beats")
  for _ in 0..4 { tab.click("Fewer beats") }
  expect drawn(tab) == "E4" and tab.is_disabled("Fewer beats") and tab.is_visible("2 beats")
}

test "a stroke is one step to undo, even if it takes the focus from the name" {
  tab = open_tab("/")
  tab.type("Name", "Twirl")
  stroke(tab, [(120.0, 10.0), (240.0, 10.0)])
  tab.click("Undo")
  expect drawn(tab) == "D4 C4 A3" and tab.value("Name") == "Twirl"
}

test "two fingers on the pad draw no line between them" {
  tab = open_tab("/")
  tab.finger_down(css(".pad"), 120.0, 10.0)
  tab.finger_down(css(".pad"), 240.0, 10.0, finger: 2)
  tab.finger_move(css(".pad"), 120.0, 50.0)
  expect tab.attribute("Beat 3", "aria-valuetext") == "C4"
}
