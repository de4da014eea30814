import random
import test_tabs { BrowserTab, css, open_tab, role }
import ./views/helpers { QuietOutput, fern_tune, melody, open_on_phone, star_tune }
import ./views/yours_helpers { titles }

with test_tabs, Output = QuietOutput {}

test "the shortcuts do what the help says" {
  tab = open_tab("/")
  tab.press("p")
  expect tab.is_visible("Pause")
  tab.press("g")
  expect tab.count(css(".grown")) == 0
  tab.press_in("Note 1", "up")
  tab.press("ctrl+z")
  expect melody(tab).starts_with("C4")
  tab.press("ctrl+shift+z")
  expect melody(tab).starts_with("D4")
  tab.press("?")
  expect tab.is_visible(role(:dialog, "How it works"))
  expect tab.has_text(role(:dialog, "How it works"), "the range with fewer generations wins")
  expect tab.has_text(
    role(:dialog, "How it works"),
    "With Swing on, an ornament's beats go in pairs",
  )
  tab.click("Close")
  expect not tab.is_visible(role(:dialog, "How it works"))
}

test "typing a name sets off no shortcut" {
  tab = open_tab("/")
  tab.type("Name", "spring?")
  expect tab.is_visible("Play") and tab.value("Name") == "spring?"
}

fn empty_the_name(tab: BrowserTab) {
  tab.press_in("Name", "end")
  for _ in 0..4 { tab.press("backspace") }
  expect tab.value("Name") == ""
}

test "in a name, the Undo and Redo keys go from one snowflake to another, and mix up no names" {
  tab = open_tab("/")
  empty_the_name(tab)
  for target in ["Fern", "Name"] { tab.click(target) }
  shelf = tab.stored(:local, "shelf")
  tab.press("ctrl+z")
  expect tab.value("Name") == "" and melody(tab) == star_tune
  expect tab.stored(:local, "shelf") == shelf
  tab.press("ctrl+shift+z")
  expect tab.value("Name") == "Frond" and melody(tab) == fern_tune
  expect titles(tab) == ["Unnamed, Run, Lilt, Flick"]
}

test "the Undo key doesn't undo again what the Undo button has" {
  tab = open_tab("/")
  empty_the_name(tab)
  for target in ["Undo", "Name"] { tab.click(target) }
  tab.press("ctrl+z")
  expect tab.value("Name") == "Turn"
}

// All that the page shows, with what its fields hold, and all that it has stored.
fn everything(tab: BrowserTab) -> List<Text?> {
  [some(tab.screen())] + tab.stored_keys(:local).map(it => tab.stored(:local, it))
}

test "whatever came before, the Undo and Redo keys in a name do just what the buttons do" {
  set_time_limit(120s)
  (by_keys, by_buttons) = (open_tab("/"), open_tab("/", browser: "other"))
  var steps = ["Undo", "Undo", "Redo", "Name", "Fern", "Aurora", "Raise note 1", "Swing"].flat_map(
    it => [it, it]
  )
  var rng = random.new(each(0..4))
  rng.shuffle(edit steps)
  for number, step in steps {
    if step is "Undo" | "Redo" {
      by_keys.press_in("Name", if step == "Undo" { "ctrl+z" } else { "ctrl+shift+z" })
      if by_buttons.is_enabled(step) { by_buttons.click(step) }
    } else {
      for tab in [by_keys, by_buttons] {
        if step == "Name" { tab.type(step, "N{number}") } else { tab.click(step) }
      }
    }

    for tab in [by_keys, by_buttons] { tab.hover(css("h1")) }  // This puts away any tooltip.
    expect everything(by_keys) == everything(by_buttons)
  }
}

test "an Undo in the middle of a press can take away the beat or the ornament under it" {
  tab = open_tab("/")
  tab.click(each("More beats", "New ornament"))
  tab.point_at(css(".pad"), 250.0, 130.0)
  tab.pointer_down()
  for _ in 0..2 { tab.press("ctrl+z") }
  tab.pointer_up()
  expect tab.texts(css(".gallery [aria-pressed=true]")) == ["Little Star"]
}

test "the page fits a phone, a tablet and a laptop" {
  tab = open_tab("/")
  for width in [340, 800, 1100, 1280] {
    tab.resize(width, 800)
    expect not tab.overflows_horizontally(css("html"))
    expect tab.bounding_box(css(".flake")).width > 300.0
  }
}

test "nothing panics under random use" {
  set_time_limit(120s)
  open_tab("/").run_random_steps(60)
}

type Drag = name | note | pad | shortest_note | slow_note

// It changes the design more than once. Each `turn` ends somewhere else.
fn perform(tab: BrowserTab, drag: Drag, turn: F64) {
  (target, from, to) = match drag {
    :name => return tab.type("Name", "Take {turn}")
    :note => ("Note 1", (15.0, 15.0), (15.0, -27.0))
    :pad => (css(".pad"), (120.0, 10.0 + 20.0 * turn), (240.0, 10.0 + 20.0 * turn))
    :shortest_note => ("Shortest note", (20.0, 8.0), (60.0 + 40.0 * turn, 8.0))
    :slow_note => ("Slow note", (20.0, 8.0), (60.0 + 40.0 * turn, 8.0))
  }

  tab.point_at(target, from.0, from.1)
  tab.pointer_down()
  tab.point_at(target, (from.0 + to.0) / 2.0, (from.1 + to.1) / 2.0)
  tab.point_at(target, to.0, to.1)
  tab.pointer_up()
}

test "a drag or a burst of typing is one step for Undo, whichever came before it" {
  set_time_limit(120s)
  tab = open_tab("/")
  tab.click("Raise note 2")
  first = Drag.all[each(0..Drag.all.size)]
  for second in Drag.all {
    // That would be a single burst.
    if first == :name and second == :name { continue }
    var earlier = List<Text?>()
    for turn, drag in [first, second] {
      earlier.push(tab.stored(:local, "snowflake"))
      perform(tab, drag, F64(turn))
    }

    for design in earlier.reversed() {
      tab.click("Undo")
      expect tab.stored(:local, "snowflake") == design
    }
  }
}

test "a second finger makes no difference to a drag, whatever it does" {
  (target, x, other_x) = each(("Note 1", 10.0, 20.0), (css(".pad"), 120.0, 240.0))
  tab = open_tab("/")
  var results = List<Text?>()
  for meddling in 0..=3 {
    tab.finger_down(target, x, 10.0)
    if meddling >= 1 { tab.finger_down(target, other_x, 24.0, finger: 2) }
    if meddling >= 2 { tab.finger_move(target, other_x, 90.0, finger: 2) }
    if meddling >= 3 { tab.finger_up(finger: 2) }
    tab.finger_move(target, x, 52.0)
    tab.cancel_touch()
    results.push(tab.stored(:local, "snowflake"))
    tab.click("Undo")
  }

  expect results.map(it => it == results[0]) == [true, true, true, true]
}

test "a touch that scrolls the page changes nothing, whichever control it starts on" {
  set_time_limit(120s)
  tab = open_on_phone()
  for target in ["Swing", "Fewer beats", "Undo"] { tab.tap(target) }  // Both Undo and Redo are on.
  before = everything(tab)

  // Straight down, after a wobble to the side, and on a slant that turns sideways.
  offsets: List<(F64, F64)> =
    each([(0.0, 40.0)], [(9.0, 0.0), (9.0, 40.0)], [(30.0, 36.0), (90.0, 40.0)])
  page = css(".machine")
  whole = tab.bounding_box(page)

  // Every field, and a few buttons. A finger on a gold note or the pad doesn't scroll.
  for box in tab.bounding_boxes(css("main :is(input, select, .primary, [aria-pressed=true])")) {
    (x, y) = (box.x - whole.x + box.width * 0.1, box.y - whole.y + box.height / 2.0)
    tab.hover(page)  // A step that names the page may scroll it, so that comes before measuring.
    tab.scroll_by(page, 0.0, tab.bounding_box(page).y + y - 400.0)
    tab.finger_down(page, x, y)
    top = tab.bounding_box(page).y
    inward = if x < whole.width / 2.0 { 1.0 } else { -1.0 }
    for (across, down) in offsets { tab.finger_move(page, x + across * inward, y + down) }
    tab.finger_up()
    expect tab.bounding_box(page).y != top and everything(tab) == before
  }
}

test "a finger that lands on a slider while another is scrolling changes nothing" {
  tab = open_on_phone()
  before = everything(tab)
  tab.finger_down("Scale", 200.0, 10.0)
  tab.finger_move("Scale", 200.0, -30.0)
  tab.finger_down("Slow note", 30.0, 12.0, finger: 2)
  for finger in [2, 1] { tab.finger_up(finger: finger) }
  expect everything(tab) == before
}

// A label may repeat its control's tooltip. The strip of winners says the same by its colors, which
// are those of the ornaments' cards.
test "every tooltip is on something that the keyboard can reach" {
  tab = open_tab("/")
  reachable = ":is(button, input, select, [tabindex]):not([tabindex='-1'])"
  expect tab.count(css("[data-tip]{reachable}")) > 0
  expect tab.texts(css("[data-tip]:not({reachable}, :has([data-tip]), .winners li)")) == []
}
