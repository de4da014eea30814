// What the page does with stored text that's old, damaged or from a later version.
import json
import random
import test_tabs { css, open_blank_tab, open_tab, role }
import ../music/examples { star_named }
import ../music/presets { Preset }
import ../views/helpers { melody, raised_fern_tune, raised_star_tune, star_tune }
import ../views/yours_helpers { delete, listed, names_at_next_visit, pick, remarks, tunes }
import ./shelf { Shelf }
import ./storage_helpers { fill_storage, is_warning, replace_in_shelf, shelf_text, stored_designs }

with test_tabs

test "a damaged save gives way to the first preset" {
  tab = open_blank_tab()
  tab.store(:local, "snowflake", `{"melody":[1,2],"ornaments":[]}`)
  tab.visit("/")
  expect melody(tab) == star_tune
}

test "a snowflake that was saved before there was a shelf is kept too" {
  tab = open_blank_tab()
  ornament = `{"name":"Old","pattern":{"kind":"step"},"drawing":[1]}`
  tab.store(:local, "snowflake", `{"melody":[1,2,3,4,5,6],"ornaments":[` + ornament + "]}")
  tab.visit("/")
  for preset in ["Music Box", "Fern"] { tab.click(preset) }
  expect names_at_next_visit() == ["Frond", "Old"]
}

test "an old save isn't replaced while there's no room for a shelf" {
  tab = open_blank_tab()
  old_save = `{"melody":[1,2,3,4,5,6],"ornaments":[]}`
  tab.store(:local, "snowflake", old_save)
  tab.visit("/")
  tab.set_storage_full(true)
  tab.click("Fern")
  tab.type("Name", "Moss")
  tab.set_storage_full(false)
  tab.type("Name", "Lichen")
  expect names_at_next_visit() == ["Lichen", "Lichen", ""]
}

test "a long name that's already stored is kept whole" {
  tab = open_blank_tab()
  long = star_named("W".repeat(3000))
  tab.store(:local, "shelf", json.encode(Shelf { designs: [long] }))
  tab.store(:local, "snowflake", json.encode(long))
  tab.visit("/")
  expect names_at_next_visit() == List.filled(2, "W".repeat(3000))
}

test "picking the preset that's on show adds no entry, even as a new list is started" {
  tab = open_blank_tab()
  tab.store(:local, "snowflake", json.encode(Preset.fern.design))
  tab.store(:local, "shelf", each(none, some("damaged")))
  tab.visit("/")
  tab.click("Fern")
  expect listed(tab) == "" and tab.is_disabled("Undo")
}

test "an entry that can't be read is counted, is kept, and comes back once it can be" {
  set_time_limit(120s)
  tab = open_tab("/")
  for preset in ["Little Star", "Fern", "Aurora"] {
    for target in [preset, "Raise note 1"] { tab.click(target) }
  }

  replace_in_shelf(tab, `"hirajoshi"`, `"blues"`)
  tab.reload()
  expect tab.is_enabled("Yours")
  expect tunes(tab) == ["D4 E4 G4 A4 F♯4 D4", raised_star_tune]
  expect remarks(tab) == ["1 snowflake can't be read by this page, and is still stored."]

  for target in ["Raise note 2", "Yours", "Delete {raised_star_tune} with Turn, Run, Lilt, Flick"] {
    tab.click(target)
  }

  tab.click("Delete")
  replace_in_shelf(tab, `"blues"`, `"hirajoshi"`)
  tab.reload()
  expect tunes(tab) == ["D4 F♯4 G4 A4 F♯4 D4", raised_fern_tune] and remarks(tab) == []
}

test "an entry that another tab makes readable is listed with no reload" {
  set_time_limit(120s)
  tab = open_tab("/")
  for target in ["Raise note 1", "Fern", "Raise note 1"] { tab.click(target) }
  replace_in_shelf(tab, `"hirajoshi"`, `"blues"`)
  tab.reload()
  expect tunes(tab) == [raised_star_tune]
  expect remarks(tab) == ["1 snowflake can't be read by this page, and is still stored."]

  replace_in_shelf(tab, `"blues"`, `"hirajoshi"`)
  expect tunes(tab) == [raised_fern_tune, raised_star_tune] and remarks(tab) == []
}

// What a later page, or damage, might leave in an entry's place.
const strangers: List<Text> = [
  `{"melody":[0,0,0,0,0,0],"ornaments":[],"scale":"blues","more":{"big":12345678901234567890.10}}`,
  `{"melody":[0,0,0,0,0,0,0],"ornaments":[]}`,
  `{"melody":[0,0,0,0,0,0],"ornaments":[],"swing":0.6}`,
  `{"name":"half \ud83d","name":"\u00e9 ❄"}`,
  "\{}",
  "[1,[2]]",
  `"text"`,
  "null",
]

test "whatever can't be read stays as it is, in its place, while the rest is listed and used" {
  set_time_limit(120s)
  count = each(1, 2, 5, 8)
  var rng = random.new(count), names: List<Text> = ["A", "B", "C"]
  var entries: List<Text> = strangers[..count] + names.map(it => json.encode(star_named(it)))
  rng.shuffle(edit entries)
  names.sort_by(name => -(entries.find(json.encode(star_named(name))) else 0))
  tab = open_blank_tab()
  tab.store(:local, "shelf", shelf_text(entries))
  tab.visit("/")

  // It ends with none that can be read.
  for number, is_edit in [true, false, true, false, false] {
    expect listed(tab) == names.join(" ")
    name = names.remove(rng.below(names.size))
    entries.retain(it => it != json.encode(star_named(name)))
    if is_edit {
      pick(tab, name)
      tab.type("Name", "N{number}")
      names.insert(0, "N{number}")
      entries.push(json.encode(star_named("N{number}")))
    } else {
      delete(tab, name)
    }

    tab.click("Fern")
    expect tab.stored(:local, "shelf") == shelf_text(entries)
    expect remarks(tab) is [remark] and remark.starts_with("{count} snowflake")
  }

  expect listed(tab) == ""
}

test "a damaged shelf is set aside before a new one takes its place" {
  tab = open_blank_tab()
  tab.store(:local, "shelf", `{"designs":[`)
  tab.visit("/")
  tab.type("Name", "Mine")
  expect tab.stored(:local, "shelf.unread") == `{"designs":[`
  expect names_at_next_visit() == ["Mine", "Mine"]
}

test "if the list can't be read at all, the page says so, and goes on keeping its text" {
  damaged = each(`{"designs":[`, "[]", `{"designs":7}`, `{"version":2,"entries":[{}]}`)
  tab = open_blank_tab()
  tab.store(:local, "shelf", damaged)
  tab.visit("/")
  expect tab.has_text(role(:alert), "Your list of snowflakes can't be read")

  // It isn't replaced while there's no room to set it aside.
  tab.set_storage_full(true)
  tab.type("Name", "Mine")
  expect tab.stored(:local, "shelf") == damaged and tab.has_text(role(:alert), "can't be read")
  tab.set_storage_full(false)
  tab.type("Name", "Ours")
  for _ in 0..2 {
    expect tab.stored(:local, "shelf.unread") == damaged and listed(tab) == "Ours"
    expect remarks(tab) == ["An earlier list couldn't be read, and has been set aside."]
    expect not tab.has_text(css("body"), "Your list of snowflakes can't be read")
    tab.reload()
  }
}

test "a tab keeps the list that it had when the stored one becomes unreadable, and stores it again" {
  set_time_limit(120s)
  tab = open_tab("/")
  for target in ["Raise note 1", "Fern", "Raise note 1"] { tab.click(target) }
  tab.store(:local, "shelf", `{"version":2}`)
  expect tunes(tab) == [raised_fern_tune, raised_star_tune] and remarks(tab) == []
  expect tab.count(css(".warnings .alert")) == 0

  tab.click("Raise note 2")
  expect tunes(tab) == ["D4 E♭4 E♭4 G4 E♭4 D4", raised_star_tune]
  expect remarks(tab) == ["An earlier list couldn't be read, and has been set aside."]
  expect tab.stored(:local, "shelf.unread") == `{"version":2}` and stored_designs(tab).size == 2
}

test "a long list that can't be read isn't replaced by a short one, with no room to set it aside" {
  damaged = shelf_text(List.filled(9, json.encode(star_named("A")))) + "]"
  tab = open_blank_tab()
  tab.store(:local, "shelf", damaged)
  tab.visit("/")
  fill_storage(tab)
  tab.type("Name", "Mine")
  expect tab.stored(:local, "shelf") == damaged and is_warning(tab)
}
