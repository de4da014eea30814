// Which snowflakes are kept, and which the page opens on, while there's room for them all.
import json
import random
import test_tabs { BrowserTab, css, open_blank_tab, open_tab }
import ../music/examples { star_named }
import ../music/presets { Preset }
import ../views/helpers { fern_tune, link_from, link_to, melody, raised_star_tune }
import ../views/yours_helpers {
  delete, listed, names_at_next_visit, open_with, pick, titles, tunes,
}
import ./shelf { Shelf }
import ./storage_helpers { shelf_text, stored_designs }

with test_tabs

test "listening to a preset doesn't cost a person their own snowflake" {
  tab = open_tab("/")
  tab.type("Name", "Mine")
  tab.click("Fern")
  tab.close()
  expect names_at_next_visit() == ["Frond", "Mine"]
}

test "fifty tries don't push out the snowflake from before them" {
  set_time_limit(120s)
  tab = open_tab("/")
  tab.type("Name", "Mine")
  for _ in 0..50 {
    tab.click("Surprise me")
    tab.type("Slow note", "30")
  }

  tab.reload()
  names = titles(tab)
  expect names.size == 51 and names.last() == "Mine, Run, Lilt, Flick"
  pick(tab, "Mine")
  expect tab.value("Name") == "Mine"
}

test "the last snowflake can be deleted, and looking at it again doesn't bring it back" {
  tab = open_with(["A"])
  delete(tab, "A")
  for button in ["Fern", "Undo"] { tab.click(button) }
  expect tab.value("Name") == "A" and listed(tab) == ""
  tab.reload()
  tab.click("Fern")
  expect listed(tab) == ""
}

test "two tabs keep their own designs, and the one edited last is saved" {
  (first, second) = (open_tab("/"), open_tab("/"))
  first.type("Name", "First")
  second.type("Name", "Second")
  expect first.value("Name") == "First"
  first.reload()
  expect first.value("Name") == "Second"
}

test "an edit in another tab doesn't bring back a deleted snowflake" {
  (first, second) = (open_with(["A", "B", "C"]), open_tab("/"))
  delete(first, "A")
  pick(second, "C")
  second.type("Name", "Edited")
  expect listed(first) == "Edited B" and listed(second) == "Edited B"
}

test "a tab that missed a deletion doesn't undo it" {
  tab = open_with(["A", "B", "C"])
  tab.store(
    :local,
    "shelf",
    json.encode(Shelf { designs: stored_designs(tab)[1..] }),
    is_heard: false,
  )
  tab.type("Name", "Edited")
  expect listed(tab) == "Edited B"
}

test "picking the snowflake that's on show makes it the last pick, after another tab's edit" {
  first = open_tab("/")
  first.click("Fern")
  second = open_tab("/")
  for target in ["Aurora", "Raise note 1"] { second.click(target) }
  first.click("Fern")
  first.reload()
  expect melody(first) == fern_tune and tunes(first) == ["D4 E4 G4 A4 F♯4 D4"]
}

test "picking the snowflake that a link has just opened makes it the last pick" {
  tab = open_tab("/")
  tab.click("Raise note 1")
  address = link_from(tab)
  tab.click("Fern")
  tab.visit(address)
  pick(tab, "Turn")
  later = open_tab("/")
  expect melody(later) == raised_star_tune and tunes(later) == [raised_star_tune]
}

type Before = showed_another | picked_it | undid_to_it | opened_its_link
type Meanwhile = nothing | other_tab_picked | unheard_pick

fn pick_any(tab: BrowserTab, name: Str) {
  if name == "Frond" { tab.click("Fern") } else { pick(tab, name) }
}

test "every pick is the last pick, and is a step for Undo only if it changes what's on show" {
  (name, before, meanwhile) = (each("Frond", "A"), each(Before.all), each(Meanwhile.all))
  tab = open_blank_tab()
  shelf = shelf_text([json.encode(star_named("A")), json.encode(star_named("B"))])
  tab.store(:local, "shelf", shelf)
  design = if name == "A" { star_named("A") } else { Preset.fern.design }
  tab.visit(if before == :opened_its_link { link_to(design) } else { "/" })
  if before is :picked_it | :undid_to_it { pick_any(tab, name) }
  if before == :undid_to_it {
    for target in ["Aurora", "Undo"] { tab.click(target) }
  }

  match meanwhile {
    :nothing => {}
    :other_tab_picked => pick(open_tab("/"), "B")
    :unheard_pick => tab.store(:local, "snowflake", json.encode(star_named("B")), is_heard: false)
  }

  pick_any(tab, name)
  expect open_tab("/").value("Name") == name and tab.stored(:local, "shelf") == shelf
  expect tab.is_enabled("Redo") == (before == :undid_to_it)
  tab.click("Undo")
  expect tab.value("Name") == "Turn" and tab.is_disabled("Undo")
}

type Source = preset | surprise | friend
type Afterward = stay | undo | undo_and_redo
type Move = rename | rename_and_undo | look_at(Source, Afterward) | reload | delete_newest

// Every kind of move in each tab, with some more edits. The Bool is true for the first tab.
fn shuffled_moves(seed: Int) -> List<(Bool, Move)> {
  var kinds: List<Move> = [:rename, :rename, :rename, :rename, :rename_and_undo, :reload]
  kinds.push(:delete_newest)
  for source in Source.all {
    for afterward in Afterward.all { kinds.push(:look_at(source, afterward)) }
  }

  var moves = kinds.flat_map(it => [(true, it), (false, it)]), rng = random.new(seed)
  rng.shuffle(edit moves)
  moves
}

fn look_at(tab: BrowserTab, source: Source, afterward: Afterward) {
  match source {
    :preset => tab.click("Fern")
    :surprise => tab.click("Surprise me")
    :friend => tab.visit(link_to(Preset.music_box.design))
  }

  if afterward == :stay or tab.is_disabled("Undo") { return }
  tab.click("Undo")
  if afterward == :undo_and_redo { tab.click("Redo") }
}

test "whatever is done in two tabs, a person's snowflake goes only if it's edited or deleted" {
  set_time_limit(120s)
  (first, second) = (open_tab("/"), open_tab("/"))
  first.type("Name", "Mine")
  var made: List<Text> = ["Mine"]
  for number, (is_first, move) in shuffled_moves(each(0..6)) {
    tab = if is_first { first } else { second }
    match move {
      :rename => {
        edited = tab.value("Name")
        made.retain(it => it != edited)
        made.push("Mine {number}")
        tab.type("Name", "Mine {number}")
      }
      :rename_and_undo => {
        tab.focus("Play")  // This ends any earlier typing, which would be undone with it.
        tab.type("Name", "Slip")
        tab.click("Undo")

        // That brings back a snowflake that the other tab had changed.
        if not made.has(tab.value("Name")) { made.push(tab.value("Name")) }
      }
      :look_at(source, afterward) => look_at(tab, source, afterward)
      :reload => tab.reload()
      :delete_newest => {
        if tab.is_disabled("Yours") { continue }
        tab.press_in("Yours", "enter")
        labels = tab.texts(css(".summary small"))
        made.retain(it => it != labels[0].cut(',').0)
        for keystroke in ["down", "enter", "tab", "enter"] { tab.press(keystroke) }
      }
    }
  }

  expect names_at_next_visit()[1..].filter(it => it.starts_with("Mine")).sorted()
    == made.filter(it => it.starts_with("Mine")).sorted()
}
