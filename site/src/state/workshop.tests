// What Undo and Redo leave on show, and in storage.
import test_tabs { css, open_tab }
import ../music/examples { swung, two_lifts }
import ../views/helpers { fern_tune, link_from, link_to, melody }
import ../views/yours_helpers { titles }

with test_tabs

test "the design is kept over a reload, as it was after the last Undo" {
  tab = open_tab("/")
  tab.click("Fern")
  tab.click("Music Box")
  tab.click("Undo")
  tab.reload()
  expect melody(tab) == fern_tune
}

test "a Redo is kept over a reload too" {
  tab = open_tab("/")
  for button in ["Fern", "Undo", "Redo"] { tab.click(button) }
  tab.reload()
  expect melody(tab) == fern_tune
}

test "Swing is undone, redone, kept in Yours and shared with its snowflake" {
  tab = open_tab(link_to(two_lifts))
  expect not tab.is_checked("Swing")
  for (button, is_on) in [("Swing", true), ("Undo", false), ("Redo", true), ("Fern", false)] {
    tab.click(button)
    expect tab.is_checked("Swing") == is_on
  }

  tab.reload()
  tab.click("Yours")
  expect tab.texts(css(".summary small")) == ["Lift"]
  tab.click(css(".summary small"))
  expect tab.is_checked("Swing")

  friend = open_tab(link_from(tab), browser: "friend")
  expect friend.is_checked("Swing") and link_from(friend) == link_to(swung(two_lifts))
}

test "Yours holds a snowflake as it was left, after any run of Undo and Redo" {
  tab = open_tab("/")
  tab.type("Name", "First")
  tab.focus("Play")
  tab.type("Name", "Second")
  (buttons, name) = each(
    ("Undo Redo", "Second"),
    ("Undo", "First"),
    ("Undo Undo Redo", "First"),
    ("Undo Fern Undo Undo Redo", "First"),
    ("Fern Undo Undo Redo Redo", "Second"),
  )
  for button in buttons.words() { tab.click(button) }
  tab.click("Fern")
  tab.reload()
  expect titles(tab) == ["{name}, Run, Lilt, Flick"]
}
