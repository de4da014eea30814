import test_tabs { BrowserTab, css, open_tab }
import ./files/midi_reading { read_song }
import ./views/helpers { QuietOutput, everything, melody, open_on_phone, saved, star_tune }
import ./views/yours_helpers { titles }

with test_tabs, Output = QuietOutput {}

test "the README's first snowflake comes out as it says" {
  tab = open_tab("/")
  expect melody(tab) == star_tune
  tab.click("Raise note 1")
  expect tab.is_visible("Down 1 step: Lilt decorates it in generation 1.")
  tab.click("New ornament")
  tab.type("Name", "Wisp")
  expect tab.value("Direction") == "up"
  tab.type("Direction", "down")
  expect tab.is_visible("Down 1 step: Wisp decorates it in generation 1.")
  for button in ["Hear it grow", "Pause"] { tab.click(button) }
  file = saved(tab, "Notes (MIDI)")
  expect file.name == "snowflake.mid"
  expect read_song(file.body).tracks[1..].map(it => it.size) == [6, 22, 69, 217, 313]
  expect titles(tab) == ["Turn, Run, Lilt, Flick, Wisp"]
}

test "an Undo in the middle of a press can take away the beat or the ornament under it" {
  tab = open_tab("/")
  tab.click(each("More beats", "New ornament"))
  tab.point_at(css(".pad"), 250.0, 130.0)
  tab.pointer_down()
  for _ in 0..2 { tab.press("ctrl+z") }
  tab.pointer_up()
  expect tab.texts(css(".gallery [aria-pressed=true]")) == ["Little Star"]
}

test "the page fits a phone, a tablet and a laptop" {
  tab = open_tab("/")
  for width in [340, 800, 1100, 1280] {
    tab.resize(width, 800)
    expect not tab.overflows_horizontally(css("html"))
    expect tab.bounding_box(css(".flake")).width > 300.0
  }
}

test "nothing panics under random use" {
  set_time_limit(120s)
  open_tab("/").run_random_steps(60)
}

type Drag = name | note | pad | shortest_note | slow_note

// It changes the design more than once. Each `turn` ends somewhere else.
fn perform(tab: BrowserTab, drag: Drag, turn: F64) {
  (target, from, to) = match drag {
    :name => return tab.type("Name", "Take {turn}")
    :note => ("Note 1", (15.0, 15.0), (15.0, -27.0))
    :pad => (css(".pad"), (120.0, 10.0 + 20.0 * turn), (240.0, 10.0 + 20.0 * turn))
    :shortest_note => ("Shortest note", (20.0, 8.0), (60.0 + 40.0 * turn, 8.0))
    :slow_note => ("Slow note", (20.0, 8.0), (60.0 + 40.0 * turn, 8.0))
  }

  tab.point_at(target, from.0, from.1)
  tab.pointer_down()
  tab.point_at(target, (from.0 + to.0) / 2.0, (from.1 + to.1) / 2.0)
  tab.point_at(target, to.0, to.1)
  tab.pointer_up()
}

test "a drag or a burst of typing is one step for Undo, whichever came before it" {
  set_time_limit(120s)
  tab = open_tab("/")
  tab.click("Raise note 2")
  first = Drag.all[each(0..Drag.all.size)]
  for second in Drag.all {
    // That would be a single burst.
    if first == :name and second == :name { continue }
    var earlier = List<Text?>()
    for turn, drag in [first, second] {
      earlier.push(tab.stored(:local, "snowflake"))
      perform(tab, drag, F64(turn))
    }

    for design in earlier.reversed() {
      tab.click("Undo")
      expect tab.stored(:local, "snowflake") == design
    }
  }
}

test "a second finger makes no difference to a drag, whatever it does" {
  (target, x, other_x) = each(("Note 1", 10.0, 20.0), (css(".pad"), 120.0, 240.0))
  tab = open_tab("/")
  var results = List<Text?>()
  for meddling in 0..=3 {
    tab.finger_down(target, x, 10.0)
    if meddling >= 1 { tab.finger_down(target, other_x, 24.0, finger: 2) }
    if meddling >= 2 { tab.finger_move(target, other_x, 90.0, finger: 2) }
    if meddling >= 3 { tab.finger_up(finger: 2) }
    tab.finger_move(target, x, 52.0)
    tab.cancel_touch()
    results.push(tab.stored(:local, "snowflake"))
    tab.click("Undo")
  }

  expect results.map(it => it == results[0]) == [true, true, true, true]
}

test "a touch that scrolls the page changes nothing, whichever control it starts on" {
  set_time_limit(120s)
  tab = open_on_phone()
  for target in ["Swing", "Fewer beats", "Undo"] { tab.tap(target) }  // Both Undo and Redo are on.
  before = everything(tab)

  // Straight down, after a wobble to the side, and on a slant that turns sideways.
  offsets: List<(F64, F64)> =
    each([(0.0, 40.0)], [(9.0, 0.0), (9.0, 40.0)], [(30.0, 36.0), (90.0, 40.0)])
  page = css(".machine")
  whole = tab.bounding_box(page)

  // Every field, and a few buttons. A finger on a gold note or the pad doesn't scroll.
  for box in tab.bounding_boxes(css("main :is(input, select, .primary, [aria-pressed=true])")) {
    (x, y) = (box.x - whole.x + box.width * 0.1, box.y - whole.y + box.height / 2.0)
    tab.hover(page)  // A step that names the page may scroll it, so that comes before measuring.
    tab.scroll_by(page, 0.0, tab.bounding_box(page).y + y - 400.0)
    tab.finger_down(page, x, y)
    top = tab.bounding_box(page).y
    inward = if x < whole.width / 2.0 { 1.0 } else { -1.0 }
    for (across, down) in offsets { tab.finger_move(page, x + across * inward, y + down) }
    tab.finger_up()
    expect tab.bounding_box(page).y != top and everything(tab) == before
  }
}

test "a finger that lands on a slider while another is scrolling changes nothing" {
  tab = open_on_phone()
  before = everything(tab)
  tab.finger_down("Scale", 200.0, 10.0)
  tab.finger_move("Scale", 200.0, -30.0)
  tab.finger_down("Slow note", 30.0, 12.0, finger: 2)
  for finger in [2, 1] { tab.finger_up(finger: finger) }
  expect everything(tab) == before
}

// A label may repeat its control's tooltip. The strip of winners says the same by its colors, which
// are those of the ornaments' cards.
test "every tooltip is on something that the keyboard can reach" {
  tab = open_tab("/")
  reachable = ":is(button, input, select, [tabindex]):not([tabindex='-1'])"
  expect tab.count(css("[data-tip]{reachable}")) > 0
  expect tab.texts(css("[data-tip]:not({reachable}, :has([data-tip]), .winners li)")) == []
}
