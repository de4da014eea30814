import json
import random
import test_tabs { BrowserTab, css, open_blank_tab, open_tab, role }
import ../music/examples { late_starter, lift_and_run, ranged, star_named, turn_until }
import ../music/presets { Preset, little_star }
import ../state/shelf { Shelf }
import ../state/storage_helpers {
  fill_storage, free_storage, is_warning, replace_in_shelf, shelf_text, stored_designs,
}
import ./helpers { fern_tune, link_from, link_to, melody, raised_fern_tune, raised_star_tune }
import ./yours_helpers { delete, delete_button, listed, open_with, pick, remarks, titles, tunes }

with test_tabs

test "one's own snowflakes are listed from the newest, and editing one again adds no other" {
  tab = open_tab("/")
  tab.click("Fern")
  expect tab.is_disabled("Yours")
  tab.type("Name", "Moss")
  tab.click("Music Box")

  // It has fewer generations than a thumbnail shows.
  tab.type("Shortest note", "0")
  tab.reload()
  tab.click("Yours")
  expect tab.texts(css(".summary span")) == ["C4 G4 E4 C5 F4 A4", fern_tune]
  tab.click(css(".summary small", text: "Moss, Tendril"))
  expect melody(tab) == fern_tune and tab.value("Name") == "Moss"

  tab.type("Name", "Lichen")
  expect titles(tab) == ["Lichen, Tendril", "Arpeggio, Passing note, Curl"]
}

test "a thumbnail has its arms and their branches, however late they sprout" {
  // Lift has generations 1 and 2 to itself, and Run's two arms come after those.
  var staggered = Design { ..lift_and_run, division: 8 }
  staggered.ornaments[0] = ranged(staggered.ornaments[0], 1, last: 2)
  staggered.ornaments[0].drawing = [1]
  staggered.ornaments[1] = ranged(staggered.ornaments[1], 5, last: 5)
  (design, crystals) = each((late_starter, 6 + 24), (turn_until(8), 6), (staggered, 1 + 2 + 2))
  tab = open_blank_tab()
  tab.store(:local, "shelf", json.encode(Shelf { designs: [design] }))
  tab.visit("/")
  tab.click("Yours")
  var outlines = ""
  for at in 1..=design.ornaments.size {
    outlines.add(tab.attribute(css(".entry .thumbnail path:nth-child({at})"), "d") else "")
  }

  expect outlines.bytes.count(it => it == 'M') == crystals
}

test "a long menu fits the window, and the keys reach its oldest" {
  var full = Shelf { designs: List.filled(50, little_star) }
  for at, edit design in full.designs { design.ornaments[0].name = "Number {at}" }
  tab = open_blank_tab()
  tab.store(:local, "shelf", json.encode(full))
  tab.resize(390, 700)
  tab.visit("/")
  tab.type("Name", "New")
  tab.press_in("Yours", "enter")
  menu = tab.bounding_box(role(:menu))
  expect tab.count(css(".summary")) == 51
  expect menu.y >= 0.0 and menu.y + menu.height <= 700.0 and menu.x + menu.width <= 390.0
  for key in ["end", "up", "enter"] { tab.press(key) }
  expect tab.value("Name") == "Number 0"
}

test "fifty tries don't push out the snowflake from before them" {
  set_time_limit(120s)
  tab = open_tab("/")
  tab.type("Name", "Mine")
  for _ in 0..50 {
    tab.click("Surprise me")
    tab.type("Slow note", "30")
  }

  tab.reload()
  tab.click("Yours")
  names = tab.texts(css(".summary small"))
  expect names.size == 51 and names.last() == "Mine, Run, Lilt, Flick"
  tab.click(css(".summary small", text: "Mine, Run, Lilt, Flick"))
  expect tab.value("Name") == "Mine"
}

test "Yours holds a snowflake as it was left, after any run of Undo and Redo" {
  tab = open_tab("/")
  tab.type("Name", "First")
  tab.focus("Play")
  tab.type("Name", "Second")
  (buttons, name) = each(
    ("Undo Redo", "Second"),
    ("Undo", "First"),
    ("Undo Undo Redo", "First"),
    ("Undo Fern Undo Undo Redo", "First"),
    ("Fern Undo Undo Redo Redo", "Second"),
  )
  for button in buttons.words() { tab.click(button) }
  tab.click("Fern")
  tab.reload()
  expect titles(tab) == ["{name}, Run, Lilt, Flick"]
}

test "a snowflake is deleted only once that's confirmed, and stays on show until it's changed" {
  tab = open_with(["A", "B", "C"])
  pick(tab, "B")
  for target in ["Yours", delete_button("B")] { tab.click(target) }
  expect tab.is_visible("C4 C4 G4 G4 A4 A4 with B, Run, Lilt, Flick will leave Yours for good.")
  if each(true, false) { tab.click("Cancel") } else { tab.press("escape") }
  expect listed(tab) == "A B C"

  tab.press_in("Yours", "enter")
  for key in ["down", "down", "down", "enter", "tab", "enter"] { tab.press(key) }
  expect tab.is_focused("Yours")
  expect listed(tab) == "A C" and tab.value("Name") == "B"
  tab.reload()
  expect listed(tab) == "A C"
  tab.type("Slow note", "30")
  expect listed(tab) == "B A C"
}

test "a finger can delete a snowflake on a phone" {
  tab = open_with(["A", "W".repeat(20)])
  tab.resize(340, 700)
  tab.tap("Yours")
  button = tab.bounding_box(delete_button("W".repeat(20)))
  expect button.width >= 40.0 and button.height >= 40.0 and button.x + button.width <= 340.0
  for target in [delete_button("W".repeat(20)), "Delete"] { tab.tap(target) }
  expect listed(tab) == "A"
}

test "an edit in another tab doesn't bring back a deleted snowflake" {
  (first, second) = (open_with(["A", "B", "C"]), open_tab("/"))
  delete(first, "A")
  pick(second, "C")
  second.type("Name", "Edited")
  expect listed(first) == "Edited B" and listed(second) == "Edited B"
}

test "the snowflake that was asked about is deleted, though another tab has moved the rest" {
  (first, second) = (open_with(["A", "B", "C"]), open_tab("/"))
  for target in ["Yours", delete_button("B")] { first.click(target) }
  (edited, left) = each(("C", "Edited A"), ("B", "Edited A C"))
  pick(second, edited)
  second.type("Name", "Edited")
  first.click("Delete")
  expect listed(first) == left and listed(second) == left
}

test "of two that are alike, only the one that's picked is deleted" {
  tab = open_with(["A", "B", "A"])
  tab.press_in("Yours", "enter")
  (keys, left) = each(("down", "B A"), ("end", "A B"))
  for key in [keys, "enter", "tab", "enter"] { tab.press(key) }
  expect listed(tab) == left
}

test "the last snowflake can be deleted, and looking at it again doesn't bring it back" {
  tab = open_with(["A"])
  delete(tab, "A")
  for button in ["Fern", "Undo"] { tab.click(button) }
  expect tab.value("Name") == "A" and listed(tab) == ""
  tab.reload()
  tab.click("Fern")
  expect listed(tab) == ""
}

test "a tab that found no room can save again, once another has made some" {
  (first, second) = (open_with(["A", "B"]), open_tab("/"))
  first.set_storage_full(true)
  first.click("Little Star")
  first.type("Name", "New")
  expect is_warning(first)

  first.set_storage_full(false)
  delete(second, "A")
  first.type("Name", "Newer")
  expect listed(first) == "Newer B" and listed(second) == "Newer B" and not is_warning(first)
}

test "a drag that finds no room doesn't take the place of a snowflake that it passes" {
  tab = open_tab("/")
  tab.type("Slow note", "50")
  tab.click("Little Star")
  tab.set_storage_full(true)
  tab.type("Slow note", "50")
  tab.set_storage_full(false)
  tab.type("Slow note", "51")
  expect stored_designs(tab).map(it => it.slow_note) == [50, 51]
}

test "a deletion that the browser refuses says so, and can be tried again" {
  tab = open_with(["A"])
  tab.set_storage_full(true)
  delete(tab, "A")
  expect listed(tab) == "A" and tab.has_text(css(".toast"), "wouldn't delete")
  tab.set_storage_full(false)
  delete(tab, "A")
  expect listed(tab) == "" and stored_designs(tab).is_empty()
}

test "a tab that missed a deletion doesn't undo it" {
  tab = open_with(["A", "B", "C"])
  tab.store(
    :local,
    "shelf",
    json.encode(Shelf { designs: stored_designs(tab)[1..] }),
    is_heard: false,
  )
  tab.type("Name", "Edited")
  expect listed(tab) == "Edited B"
}

test "an edit that found no room has its warning after a reload, and goes in once there's room" {
  tab = open_tab("/")
  for target in ["Raise note 1", "Fern"] { tab.click(target) }
  fill_storage(tab)
  tab.click("Raise note 1")
  expect is_warning(tab)
  tab.reload()
  expect melody(tab) == raised_fern_tune and is_warning(tab) and tunes(tab) == [raised_star_tune]

  free_storage(tab)
  tab.reload()
  expect melody(tab) == raised_fern_tune and not is_warning(tab)
  expect tunes(tab) == [raised_fern_tune, raised_star_tune]
}

test "with no room even for a note, the page opens on the last snowflake that was stored" {
  tab = open_with(["A"])
  tab.click("Fern")
  tab.set_storage_full(true)
  tab.click("Raise note 1")
  expect is_warning(tab)
  tab.reload()
  expect melody(tab) == fern_tune and not is_warning(tab)
}

// Yours has "A" and "B", and "New" is on show, with no room for it there.
fn open_with_waiting_edit() -> BrowserTab {
  tab = open_with(["A", "B"])
  fill_storage(tab)
  tab.click("Little Star")
  tab.type("Name", "New")
  expect is_warning(tab)
  tab
}

test "looking at other snowflakes, in any tab, doesn't cost a person an edit that's waiting" {
  other = open_tab("/")
  tab = open_with_waiting_edit()
  match each("preset", "link", "other tab") {
    "preset" => tab.click("Fern")
    "link" => tab.visit(link_to(late_starter))
    else => other.click("Fern")
  }

  tab.reload()
  expect is_warning(tab) and open_tab("/").value("Name") == "New"
  delete(tab, "B")
  expect listed(tab) == "New A" and not is_warning(tab)
}

test "a pick that had to give way to a waiting edit is remembered once that's in Yours" {
  tab = open_with_waiting_edit()
  pick(tab, "B")
  delete(tab, "A")
  tab.reload()
  expect tab.value("Name") == "B" and listed(tab) == "New B" and not is_warning(tab)
}

test "a waiting edit that another tab has put in Yours isn't put there again" {
  (first, second) = (open_with_waiting_edit(), open_tab("/"))
  delete(second, "B")
  expect listed(first) == "New A" and not is_warning(first) and not is_warning(second)
  delete(second, "New")
  delete(first, "A")
  first.reload()
  expect listed(first) == "" and first.value("Name") == "New" and not is_warning(first)
}

test "a snowflake that's deleted while its changes wait opens with no warning, and stays out" {
  tab = open_with(["A", "B"])

  // With spaces after it, the last save has room for the changes, though Yours hasn't.
  padding = " ".repeat(each(0, 200))
  tab.store(:local, "snowflake", (tab.stored(:local, "snowflake") else "") + padding)
  fill_storage(tab)
  tab.click("New ornament")
  expect is_warning(tab)
  delete(tab, "A")
  expect listed(tab) == "B" and not is_warning(tab)
  tab.reload()
  expect tab.is_visible("Edit Ornament 5") and listed(tab) == "B" and not is_warning(tab)
}

type Move = start | rename | delete_oldest | fill_or_free

test "as room comes and goes, both tabs list just what's stored, and say if an edit isn't" {
  set_time_limit(120s)
  tabs = [open_with(["A", "B", "C"]), open_tab("/")]
  var moves = [0, 1, 0, 1].flat_map(side => Move.all.map(move => (side, move)))
  var rng = random.new(each(0..6))
  rng.shuffle(edit moves)

  // For each tab, the name that its snowflake was last stored under, and any newer one.
  var bases: List<Text> = ["A", "A"], waiting: List<Text?> = [none, none]
  var stored: List<Text> = ["A", "B", "C"], is_full = false

  // The same pairs, for the edits that were still waiting when a tab went to another snowflake.
  var left_behind: List<List<(Text, Text)>> = [[], []]
  for number, (side, move) in moves {
    tab = tabs[side]
    match move {
      :start | :rename => {
        if move == :start {
          tab.click("Little Star")
          if waiting[side] is some(name) { left_behind[side].push((bases[side], name)) }
          bases[side] = "Turn"
        }

        tab.type("Name", "N{number}")
        waiting[side] = "N{number}"
      }
      :delete_oldest => {
        oldest = copy stored.last() else continue
        delete(tab, oldest)
        if not is_full { _ = stored.pop() }
        if not is_full and oldest == bases[side] { waiting[side] = none }
      }
      :fill_or_free => {
        is_full = not is_full
        for either in tabs { either.set_storage_full(is_full) }
        continue
      }
    }

    if not is_full {
      for (base, name) in replace(edit left_behind[side], []) {
        stored = [name] + stored.filter(it => it != base)
      }
    }

    if not is_full and waiting[side].take() is some(name) {
      stored = [name] + stored.filter(it => it != bases[side])
      bases[side] = name
    }

    expect stored_designs(tab).reversed().map(it => it.ornaments[0].name) == stored
    for either in tabs { expect listed(either) == stored.join(" ") }
    expect is_warning(tab) == (waiting[side] is not none or not left_behind[side].is_empty())
  }
}

type Step = start | rename | look_away | reload | delete_oldest | fill_or_free

// Every snowflake here takes as much room as any other, so the newest edit can always be noted.
test "through picks, reloads and deletions, the page warns just while some work isn't in Yours" {
  set_time_limit(120s)
  tab = open_with(["Anne", "Beth"])
  fill_storage(tab)
  var steps = Step.all.flat_map(it => [it, it]) + [Step.start], rng = random.new(each(0..5))
  rng.shuffle(edit steps)
  var made: List<Text> = ["Beth", "Anne"], missing: List<Text> = [], is_full = true
  for number, step in steps {
    match step {
      :start | :rename => {
        if step == :start { tab.click("Little Star") }
        edited = tab.value("Name")
        made = made.filter(it => it != edited) + ["N{number.zero_pad(3)}"]
        tab.type("Name", "N{number.zero_pad(3)}")
      }
      :look_away => tab.click("Little Star")
      :reload => {
        tab.reload()

        // There's room to keep only one of them.
        if missing.pop() is some(newest) { expect tab.value("Name") == newest }
        made.retain(it => not missing.has(it))
      }
      :delete_oldest => {
        oldest = copy stored_designs(tab).first()?.ornaments.first()?.name else continue
        delete(tab, oldest)
        made.retain(it => it != oldest)
      }
      :fill_or_free => {
        is_full = not is_full
        if is_full { fill_storage(tab) } else { free_storage(tab) }
        continue
      }
    }

    kept = stored_designs(tab).map(it => it.ornaments[0].name)
    missing = made.filter(it => not kept.has(it))
    expect (kept + missing).sorted() == made.sorted()
    expect is_warning(tab) == not missing.is_empty()
    expect is_full or missing.is_empty()
  }
}

test "an entry that can't be read is counted, is kept, and comes back once it can be" {
  tab = open_tab("/")
  for preset in ["Little Star", "Fern", "Aurora"] {
    for target in [preset, "Raise note 1"] { tab.click(target) }
  }

  replace_in_shelf(tab, `"hirajoshi"`, `"blues"`)
  tab.reload()
  expect tab.is_enabled("Yours")
  expect tunes(tab) == ["D4 E4 G4 A4 F♯4 D4", raised_star_tune]
  expect remarks(tab) == ["1 snowflake can't be read by this page, and is still stored."]

  for target in ["Raise note 2", "Yours", "Delete {raised_star_tune} with Turn, Run, Lilt, Flick"] {
    tab.click(target)
  }

  tab.click("Delete")
  replace_in_shelf(tab, `"blues"`, `"hirajoshi"`)
  tab.reload()
  expect tunes(tab) == ["D4 F♯4 G4 A4 F♯4 D4", raised_fern_tune] and remarks(tab) == []
}

// What a later page, or damage, might leave in an entry's place.
const strangers: List<Text> = [
  `{"melody":[0,0,0,0,0,0],"ornaments":[],"scale":"blues","more":{"big":12345678901234567890.10}}`,
  `{"melody":[0,0,0,0,0,0,0],"ornaments":[]}`,
  `{"melody":[0,0,0,0,0,0],"ornaments":[],"swing":0.6}`,
  `{"name":"half \ud83d","name":"\u00e9 ❄"}`,
  "\{}",
  "[1,[2]]",
  `"text"`,
  "null",
]

test "whatever can't be read stays as it is, in its place, while the rest is listed and used" {
  set_time_limit(120s)
  count = each(1, 2, 5, 8)
  var rng = random.new(count), names: List<Text> = ["A", "B", "C"]
  var entries: List<Text> = strangers[..count] + names.map(it => json.encode(star_named(it)))
  rng.shuffle(edit entries)
  names.sort_by(name => -(entries.find(json.encode(star_named(name))) else 0))
  tab = open_blank_tab()
  tab.store(:local, "shelf", shelf_text(entries))
  tab.visit("/")

  // It ends with none that can be read.
  for number, is_edit in [true, false, true, false, false] {
    expect listed(tab) == names.join(" ")
    name = names.remove(rng.below(names.size))
    entries.retain(it => it != json.encode(star_named(name)))
    if is_edit {
      pick(tab, name)
      tab.type("Name", "N{number}")
      names.insert(0, "N{number}")
      entries.push(json.encode(star_named("N{number}")))
    } else {
      delete(tab, name)
    }

    tab.click("Fern")
    expect tab.stored(:local, "shelf") == shelf_text(entries)
    expect remarks(tab) is [remark] and remark.starts_with("{count} snowflake")
  }

  expect listed(tab) == ""
}

test "if the list can't be read at all, the page says so, and goes on keeping its text" {
  damaged = each(`{"designs":[`, "[]", `{"designs":7}`, `{"version":2,"entries":[{}]}`)
  tab = open_blank_tab()
  tab.store(:local, "shelf", damaged)
  tab.visit("/")
  expect tab.has_text(role(:alert), "Your list of snowflakes can't be read")

  // It isn't replaced while there's no room to set it aside.
  tab.set_storage_full(true)
  tab.type("Name", "Mine")
  expect tab.stored(:local, "shelf") == damaged and tab.has_text(role(:alert), "can't be read")
  tab.set_storage_full(false)
  tab.type("Name", "Ours")
  for _ in 0..2 {
    expect tab.stored(:local, "shelf.unread") == damaged and listed(tab) == "Ours"
    expect remarks(tab) == ["An earlier list couldn't be read, and has been set aside."]
    expect not tab.has_text(css("body"), "Your list of snowflakes can't be read")
    tab.reload()
  }
}

test "a long list that can't be read isn't replaced by a short one, with no room to set it aside" {
  damaged = shelf_text(List.filled(9, json.encode(star_named("A")))) + "]"
  tab = open_blank_tab()
  tab.store(:local, "shelf", damaged)
  tab.visit("/")
  fill_storage(tab)
  tab.type("Name", "Mine")
  expect tab.stored(:local, "shelf") == damaged and is_warning(tab)
}

test "picking the snowflake that's on show makes it the last pick, after another tab's edit" {
  first = open_tab("/")
  first.click("Fern")
  second = open_tab("/")
  for target in ["Aurora", "Raise note 1"] { second.click(target) }
  first.click("Fern")
  first.reload()
  expect melody(first) == fern_tune and tunes(first) == ["D4 E4 G4 A4 F♯4 D4"]
}

test "picking the snowflake that a link has just opened makes it the last pick" {
  tab = open_tab("/")
  tab.click("Raise note 1")
  address = link_from(tab)
  tab.click("Fern")
  tab.visit(address)
  pick(tab, "Turn")
  later = open_tab("/")
  expect melody(later) == raised_star_tune and tunes(later) == [raised_star_tune]
}

type Before = showed_another | picked_it | undid_to_it | opened_its_link
type Meanwhile = nothing | other_tab_picked | unheard_pick

test "every pick is the last pick, and is a step for Undo only if it changes what's on show" {
  (name, before, meanwhile) = (each("Frond", "A"), each(Before.all), each(Meanwhile.all))
  tab = open_blank_tab()
  shelf = shelf_text([json.encode(star_named("A")), json.encode(star_named("B"))])
  tab.store(:local, "shelf", shelf)
  design = if name == "A" { star_named("A") } else { Preset.frond.design }
  tab.visit(if before == :opened_its_link { link_to(design) } else { "/" })
  if before is :picked_it | :undid_to_it { pick_any(tab, name) }
  if before == :undid_to_it {
    for target in ["Aurora", "Undo"] { tab.click(target) }
  }

  match meanwhile {
    :nothing => {}
    :other_tab_picked => pick(open_tab("/"), "B")
    :unheard_pick => tab.store(:local, "snowflake", json.encode(star_named("B")), is_heard: false)
  }

  pick_any(tab, name)
  expect open_tab("/").value("Name") == name and tab.stored(:local, "shelf") == shelf
  expect tab.is_enabled("Redo") == (before == :undid_to_it)
  tab.click("Undo")
  expect tab.value("Name") == "Turn" and tab.is_disabled("Undo")
}

fn pick_any(tab: BrowserTab, name: Str) {
  if name == "Frond" { tab.click("Fern") } else { pick(tab, name) }
}

test "picking the preset that's on show adds no entry, even as a new list is started" {
  tab = open_blank_tab()
  tab.store(:local, "snowflake", json.encode(Preset.frond.design))
  tab.store(:local, "shelf", each(none, some("damaged")))
  tab.visit("/")
  tab.click("Fern")
  expect listed(tab) == "" and tab.is_disabled("Undo")
}
