// Opening a snowflake from a link.
import json
import test_tabs { css, open_tab }
import ../music/examples { star_named, swung, two_lifts }
import ../music/presets { Preset }
import ../views/helpers { fern_tune, link_from, link_to, link_to_json, melody, star_tune }
import ../views/yours_helpers { names_at_next_visit }

with test_tabs

test "a friend's link shows their snowflake, and replaces one's own only when it's edited" {
  friend = open_tab("/", browser: "friend")
  friend.click("Fern")
  friend.type("Name", "Fröhlich ❄")
  address = link_from(friend)

  tab = open_tab("/")
  tab.type("Name", "Mine")
  tab.visit(address)
  expect melody(tab) == fern_tune
    and tab.value("Name") == "Fröhlich ❄"
    and link_from(tab) == address
  expect open_tab("/").value("Name") == "Mine"

  tab.type("Name", "Ours")
  tab.reload()
  expect tab.address() == "/" and tab.value("Name") == "Ours"
}

test "Back leaves a link's snowflake on show, and Undo goes back to one's own" {
  tab = open_tab("/")
  tab.type("Name", "Mine")
  tab.visit(link_to(Preset.fern.design))
  tab.back()
  expect tab.address() == "/" and melody(tab) == fern_tune
  tab.click("Undo")
  expect tab.value("Name") == "Mine"
}

test "a link that's cut short, or asks for endless notes, is refused" {
  endless = link_to_json(`{"melody":[0,0,0,0,0,0],"ornaments":[],"division":999999}`)
  tab = open_tab(each("/#eyJtZWxvZHki", endless))
  expect melody(tab) == star_tune and tab.has_text(css(".toast"), "couldn't be read")
}

test "a link in which Swing is neither on nor off is refused" {
  altered = json.encode(swung(two_lifts)).replace(`"swing":true`, `"swing":` + each("7", "null"))
  tab = open_tab(link_to_json(altered))
  expect melody(tab) == star_tune and not tab.is_checked("Swing")
  expect tab.has_text(css(".toast"), "couldn't be read")
}

test "a link's names are cut to 20 characters, and all else is as it was sent" {
  (sent, opened) = each(
    ("W".repeat(3000), "W".repeat(20)),
    ("Fröhlich ❄", "Fröhlich ❄"),
    ("Abcdefghijklmnopqrst", "Abcdefghijklmnopqrst"),
  )
  tab = open_tab(link_to(star_named(sent)))
  expect tab.value("Name") == opened
  expect link_from(tab) == link_to(star_named(opened))
  tab.type("Slow note", "30")
  expect names_at_next_visit() == [opened, opened]
}
