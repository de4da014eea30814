import test_tabs { css, open_tab }
import ../audio/output { Output }
import ./helpers { QuietOutput, melody, star_tune }

with test_tabs, Output = QuietOutput {}

test "the arrows and the keys retune one note, and Undo and Redo retrace that" {
  tab = open_tab("/")
  expect melody(tab) == star_tune and tab.is_disabled("Undo")
  tab.click("Raise note 2")
  tab.press_in("Note 6", "down")
  expect melody(tab) == "C4 D4 G4 G4 A4 G4"
  tab.click("Undo")
  expect melody(tab) == "C4 D4 G4 G4 A4 A4"
  tab.click("Redo")
  expect melody(tab) == "C4 D4 G4 G4 A4 G4" and tab.is_disabled("Redo")
}

test "a drag stops at the top of the range, and is one step to undo" {
  tab = open_tab("/")
  tab.point_at("Note 1", 15.0, 15.0)
  tab.pointer_down()
  tab.point_at("Note 1", 15.0, -13.0)
  expect melody(tab) == "E4 C4 G4 G4 A4 A4"
  tab.point_at("Note 1", 15.0, -200.0)
  tab.pointer_up()
  tab.point_at("Note 1", 15.0, 20.0)
  expect melody(tab) == "G5 C4 G4 G4 A4 A4" and tab.is_disabled("Raise note 1")
  tab.click("Undo")
  expect melody(tab) == star_tune and tab.is_disabled("Undo")
}

test "an interrupted touch lets go of the note" {
  tab = open_tab("/")
  tab.finger_down("Note 3", 15.0, 15.0)
  tab.finger_move("Note 3", 15.0, 57.0)
  tab.cancel_touch()
  tab.point_at("Note 3", 15.0, 15.0)
  expect melody(tab) == "C4 C4 C4 G4 A4 A4"
}

test "the notes go clockwise from the top left corner" {
  tab = open_tab("/")
  flake = tab.bounding_box(css(".flake"))
  bearings = tab.bounding_boxes(css(".bead")).map(box => {
    right = box.x + box.width / 2.0 - flake.x - flake.width / 2.0
    up = flake.y + flake.height / 2.0 - box.y - box.height / 2.0
    right.atan2(up).to_degrees().round()
  })

  expect bearings == [-30.0, 30.0, 90.0, 150.0, -150.0, -90.0]
}
