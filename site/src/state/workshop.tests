import json
import random
import test_tabs { BrowserTab, css, open_tab }
import ../music/examples { star_named, swung, two_lifts }
import ../music/presets { Preset }
import ../views/helpers { fern_tune, link_from, link_to, link_to_json, melody, star_tune }
import ../views/yours_helpers { names_at_next_visit }

with test_tabs

test "the design is kept over a reload, as it was after the last Undo" {
  tab = open_tab("/")
  tab.click("Fern")
  tab.click("Music Box")
  tab.click("Undo")
  tab.reload()
  expect melody(tab) == fern_tune
}

test "a Redo is kept over a reload too" {
  tab = open_tab("/")
  for button in ["Fern", "Undo", "Redo"] { tab.click(button) }
  tab.reload()
  expect melody(tab) == fern_tune
}

test "two tabs keep their own designs, and the one edited last is saved" {
  (first, second) = (open_tab("/"), open_tab("/"))
  first.type("Name", "First")
  second.type("Name", "Second")
  expect first.value("Name") == "First"
  first.reload()
  expect first.value("Name") == "Second"
}

test "a friend's link shows their snowflake, and replaces one's own only when it's edited" {
  friend = open_tab("/", browser: "friend")
  friend.click("Fern")
  friend.type("Name", "Fröhlich ❄")
  address = link_from(friend)

  tab = open_tab("/")
  tab.type("Name", "Mine")
  tab.visit(address)
  expect melody(tab) == fern_tune
    and tab.value("Name") == "Fröhlich ❄"
    and link_from(tab) == address
  expect open_tab("/").value("Name") == "Mine"

  tab.type("Name", "Ours")
  tab.reload()
  expect tab.address() == "/" and tab.value("Name") == "Ours"
}

test "Back leaves a link's snowflake on show, and Undo goes back to one's own" {
  tab = open_tab("/")
  tab.type("Name", "Mine")
  tab.visit(link_to(Preset.frond.design))
  tab.back()
  expect tab.address() == "/" and melody(tab) == fern_tune
  tab.click("Undo")
  expect tab.value("Name") == "Mine"
}

test "a link that's cut short, or asks for endless notes, is refused" {
  endless = link_to_json(`{"melody":[0,0,0,0,0,0],"ornaments":[],"division":999999}`)
  tab = open_tab(each("/#eyJtZWxvZHki", endless))
  expect melody(tab) == star_tune and tab.has_text(css(".toast"), "couldn't be read")
}

test "Swing is undone, redone, kept in Yours and shared with its snowflake" {
  tab = open_tab(link_to(two_lifts))
  expect not tab.is_checked("Swing")
  for (button, is_on) in [("Swing", true), ("Undo", false), ("Redo", true), ("Fern", false)] {
    tab.click(button)
    expect tab.is_checked("Swing") == is_on
  }

  tab.reload()
  tab.click("Yours")
  expect tab.texts(css(".summary small")) == ["Lift"]
  tab.click(css(".summary small"))
  expect tab.is_checked("Swing")

  friend = open_tab(link_from(tab), browser: "friend")
  expect friend.is_checked("Swing") and link_from(friend) == link_to(swung(two_lifts))
}

test "a link in which Swing is neither on nor off is refused" {
  altered = json.encode(swung(two_lifts)).replace(`"swing":true`, `"swing":` + each("7", "null"))
  tab = open_tab(link_to_json(altered))
  expect melody(tab) == star_tune and not tab.is_checked("Swing")
  expect tab.has_text(css(".toast"), "couldn't be read")
}

test "a link's names are cut to 20 characters, and all else is as it was sent" {
  (sent, opened) = each(
    ("W".repeat(3000), "W".repeat(20)),
    ("Fröhlich ❄", "Fröhlich ❄"),
    ("Abcdefghijklmnopqrst", "Abcdefghijklmnopqrst"),
  )
  tab = open_tab(link_to(star_named(sent)))
  expect tab.value("Name") == opened
  expect link_from(tab) == link_to(star_named(opened))
  tab.type("Slow note", "30")
  expect names_at_next_visit() == [opened, opened]
}

test "listening to a preset doesn't cost a person their own snowflake" {
  tab = open_tab("/")
  tab.type("Name", "Mine")
  tab.click("Fern")
  tab.close()
  expect names_at_next_visit() == ["Frond", "Mine"]
}

type Source = preset | surprise | friend
type Afterward = stay | undo | undo_and_redo
type Move = rename | rename_and_undo | look_at(Source, Afterward) | reload | delete_newest

// Every kind of move in each tab, with some more edits. The Bool is true for the first tab.
fn shuffled_moves(seed: Int) -> List<(Bool, Move)> {
  var kinds: List<Move> = [:rename, :rename, :rename, :rename, :rename_and_undo, :reload]
  kinds.push(:delete_newest)
  for source in Source.all {
    for afterward in Afterward.all { kinds.push(:look_at(source, afterward)) }
  }

  var moves = kinds.flat_map(it => [(true, it), (false, it)]), rng = random.new(seed)
  rng.shuffle(edit moves)
  moves
}

fn look_at(tab: BrowserTab, source: Source, afterward: Afterward) {
  match source {
    :preset => tab.click("Fern")
    :surprise => tab.click("Surprise me")
    :friend => tab.visit(link_to(Preset.box.design))
  }

  if afterward == :stay or tab.is_disabled("Undo") { return }
  tab.click("Undo")
  if afterward == :undo_and_redo { tab.click("Redo") }
}

test "whatever is done in two tabs, a person's snowflake goes only if it's edited or deleted" {
  set_time_limit(120s)
  (first, second) = (open_tab("/"), open_tab("/"))
  first.type("Name", "Mine")
  var made: List<Text> = ["Mine"]
  for number, (is_first, move) in shuffled_moves(each(0..6)) {
    tab = if is_first { first } else { second }
    match move {
      :rename => {
        edited = tab.value("Name")
        made.retain(it => it != edited)
        made.push("Mine {number}")
        tab.type("Name", "Mine {number}")
      }
      :rename_and_undo => {
        tab.focus("Play")  // This ends any earlier typing, which would be undone with it.
        tab.type("Name", "Slip")
        tab.click("Undo")

        // That brings back a snowflake that the other tab had changed.
        if not made.has(tab.value("Name")) { made.push(tab.value("Name")) }
      }
      :look_at(source, afterward) => look_at(tab, source, afterward)
      :reload => tab.reload()
      :delete_newest => {
        if tab.is_disabled("Yours") { continue }
        tab.press_in("Yours", "enter")
        labels = tab.texts(css(".summary small"))
        made.retain(it => it != labels[0].cut(',').0)
        for key in ["down", "enter", "tab", "enter"] { tab.press(key) }
      }
    }
  }

  expect names_at_next_visit()[1..].filter(it => it.starts_with("Mine")).sorted()
    == made.filter(it => it.starts_with("Mine")).sorted()
}
