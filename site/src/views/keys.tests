import random
import test_tabs { BrowserTab, css, open_tab, role }
import ../audio/output { Output }
import ./helpers { QuietOutput, everything, fern_tune, melody, star_tune }
import ./yours_helpers { titles }

with test_tabs, Output = QuietOutput {}

test "the shortcuts do what the help says" {
  tab = open_tab("/")
  tab.press("p")
  expect tab.is_visible("Pause")
  tab.press("g")
  expect tab.count(css(".grown")) == 0
  tab.press_in("Note 1", "up")
  tab.press("ctrl+z")
  expect melody(tab).starts_with("C4")
  tab.press("ctrl+shift+z")
  expect melody(tab).starts_with("D4")
  tab.press("?")
  expect tab.is_visible(role(:dialog, "How it works"))
  expect tab.has_text(role(:dialog, "How it works"), "the range with fewer generations wins")
  expect tab.has_text(
    role(:dialog, "How it works"),
    "With Swing on, an ornament's beats go in pairs",
  )
  tab.click("Close")
  expect not tab.is_visible(role(:dialog, "How it works"))
}

test "typing a name sets off no shortcut" {
  tab = open_tab("/")
  tab.type("Name", "spring?")
  expect tab.is_visible("Play") and tab.value("Name") == "spring?"
}

test "in a name, the Undo key takes back each burst of typing, with no need to leave the field" {
  tab = open_tab("/")
  tab.press_in("Name", "end")
  for (typed, name) in [("p g ?", "Turnpg?"), ("x", "Turnx")] {
    for key in typed.words() { tab.press(key) }
    expect tab.value("Name") == name
    expect tab.is_visible("Play") and not tab.is_visible(role(:dialog, "How it works"))
    tab.press("ctrl+z")
    expect tab.value("Name") == "Turn" and tab.is_focused("Name")
  }
}

fn empty_the_name(tab: BrowserTab) {
  tab.press_in("Name", "end")
  for _ in 0..4 { tab.press("backspace") }
  expect tab.value("Name") == ""
}

test "in a name, the Undo and Redo keys go from one snowflake to another, and mix up no names" {
  tab = open_tab("/")
  empty_the_name(tab)
  for target in ["Fern", "Name"] { tab.click(target) }
  shelf = tab.stored(:local, "shelf")
  tab.press("ctrl+z")
  expect tab.value("Name") == "" and melody(tab) == star_tune
  expect tab.stored(:local, "shelf") == shelf
  tab.press("ctrl+shift+z")
  expect tab.value("Name") == "Frond" and melody(tab) == fern_tune
  expect titles(tab) == ["Unnamed, Run, Lilt, Flick"]
}

test "the Undo key doesn't undo again what the Undo button has" {
  tab = open_tab("/")
  empty_the_name(tab)
  for target in ["Undo", "Name"] { tab.click(target) }
  tab.press("ctrl+z")
  expect tab.value("Name") == "Turn"
}

test "whatever came before, the Undo and Redo keys in a name do just what the buttons do" {
  set_time_limit(120s)
  (by_keys, by_buttons) = (open_tab("/"), open_tab("/", browser: "other"))
  var steps = ["Undo", "Undo", "Redo", "Name", "Fern", "Aurora", "Raise note 1", "Swing"].flat_map(
    it => [it, it]
  )
  var rng = random.new(each(0..4))
  rng.shuffle(edit steps)
  for number, step in steps {
    if step is "Undo" | "Redo" {
      by_keys.press_in("Name", if step == "Undo" { "ctrl+z" } else { "ctrl+shift+z" })
      if by_buttons.is_enabled(step) { by_buttons.click(step) }
    } else {
      for tab in [by_keys, by_buttons] {
        if step == "Name" { tab.type(step, "N{number}") } else { tab.click(step) }
      }
    }

    for tab in [by_keys, by_buttons] { tab.hover(css("h1")) }  // This puts away any tooltip.
    expect everything(by_keys) == everything(by_buttons)
  }
}
