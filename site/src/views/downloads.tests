import codec
import sha256 { sha256 }
import test_tabs { BrowserTab, css, open_blank_tab, open_tab }
import ../audio/listening { samples_in, strength }
import ../files/midi_reading { read_song }
import ../music/examples { late_starter, lift_and_run, swung, two_lifts }
import ../picture/path_reading { count_shapes, points_in, shapes_in }
import ../picture/point { between }
import ./helpers { link_to, link_to_json, path_at, saved }

with test_tabs

test "the notes are those of the generations that are heard" {
  tab = open_tab("/")
  tab.click("Hear generation 2")
  file = saved(tab, "Notes (MIDI)")

  // There's a track for the tempo, and one for each of the other four generations.
  expect file.name == "snowflake.mid" and file.body.be16(10) == 5
}

test "a generation that isn't heard is left out of the MIDI file, but is in the picture" {
  tab = open_tab("/")
  whole = saved(tab, "Picture (SVG)").body
  mixes: List<(Text, List<Int>)> = [
    ("Hear generation 2", [6, 23, 211, 356]),
    ("Solo generation 1", [23]),
  ]
  for (control, sizes) in mixes {
    tab.click(control)

    // The first track has only the tempo.
    expect read_song(saved(tab, "Notes (MIDI)").body).tracks.map(it => it.size) == [0] + sizes
    expect saved(tab, "Picture (SVG)").body == whole
  }
}

test "the notes are in the chosen scale and at the chosen speed, with or without Octaves" {
  tab = open_tab("/")
  tab.type("Scale", "Lydian")
  tab.type("Slow note", "20")
  if each(true, false) { tab.click("Octaves") }
  song = read_song(saved(tab, "Notes (MIDI)").body)

  // The melody is C4, F♯4 and G4, twice each, and the first turn is C4 D4 C4 B3.
  expect song.tracks[1].map(it => it.key) == [60, 60, 66, 66, 67, 67]
  expect song.tracks[2][..4].map(it => it.key) == [60, 62, 60, 59]
  expect song.microseconds_in_beat == 500_000
}

test "a generation that's left out has no track, and later ones keep their channels" {
  song = read_song(saved(open_tab(link_to(late_starter)), "Notes (MIDI)").body)
  expect song.tracks[1..].map(it => (it[0].channel, it.size)) == [(0, 6), (3, 12), (4, 24)]
}

test "a slow note that's decorated late has a whole arm, on the page and in the picture" {
  tab = open_tab(link_to(lift_and_run))
  crystals = saved(tab, "Picture (SVG)")
    .text()
    .lines()
    .map(it => "{it}")
    .filter(it => it.contains("fill-opacity='0.30'") and it.contains("stroke-width='1.50'"))

  // Their tips are 309.1 from the middle, over the first, second and fifth sides.
  expect crystals.size == 3
  arms = [
    (1, "#6ee7c8", "L0.0 -309.1"), (2, "#f9a8d4", "L267.7 -154.6"), (2, "#f9a8d4", "L-267.7 154.6"),
  ]
  for at, (generation, color, tip) in arms {
    expect crystals[at].contains(color) and crystals[at].contains(tip)
    path = css("[data-generation='{generation}'] [stroke-width='1.5'] [fill='{color}']")
    expect tab.attribute(path, "d")?.contains(tip) == true
  }

  expect count_shapes(path_at(tab, "[data-generation='2'] .facets")) == 2
}

test "the MIDI file swings" {
  song = read_song(saved(open_tab(link_to(swung(two_lifts))), "Notes (MIDI)").body)
  expect song.microseconds_in_beat == 1_350_000
  notes = song.tracks[3].map(it => (it.key, it.start * 1350 / song.pulses_in_beat))
  expect notes == [0, 5400, 10_800, 16_200, 21_600, 27_000].flat_map(bar => [
    (60, bar),
    (65, bar + 2400),
    (64, bar + 3600),
    (59, bar + 4800),
  ])
}

test "a swung arm is widest two thirds of the way along, on the page, in Yours and in the picture" {
  tab = open_tab(link_to(two_lifts))
  tab.click("Swing")
  picture = saved(tab, "Picture (SVG)").text()
  tab.click("Yours")
  thumbnail = path_at(tab, ".entry .thumbnail [fill]")
  arms = shapes_in(path_at(tab, ".crystals [data-generation='1'] [fill]"))
  expect arms.size == 6
  for arm in arms {
    expect picture.contains("d='{arm}'") and thumbnail.contains(arm)
    [left_foot, left, tip, right, right_foot] = points_in(arm) else panic("It has two notes.")
    expect (left - right).length() > (left_foot - right_foot).length()
    two_thirds = between(between(left_foot, right_foot, 0.5), tip, 2.0 / 3.0)
    expect (between(left, right, 0.5) - two_thirds).length() < 0.15
  }
}

test "the picture has the crystals that are on the page" {
  tab = open_tab("/")
  tab.type("Shortest note", "3")
  lines = saved(tab, "Picture (SVG)").text().lines().map(it => "{it}")
  expect ["#86a5ff", "#c4b5fd", "#7dd3fc"].map(color => lines.count(it => it.contains(color)))
    == [3, 2, 1]
  expect lines[2].contains("L0.0 -309.1") and lines.last() == "</svg>"
}

test "the picture has every facet of every generation on the page" {
  tab = open_tab("/")
  picture = saved(tab, "Picture (SVG)").text()
  for generation in 1..=4 {
    facets = shapes_in(path_at(tab, ".crystals [data-generation='{generation}'] .facets"))
    expect not facets.is_empty()
    for facet in facets { expect picture.contains(facet) }
  }
}

test "the sound is recorded at the chosen speed, and as it's heard" {
  set_time_limit(120s)
  tab = open_tab("/")
  tab.type("Scale", "Major")
  tab.click("Octaves")
  tab.click("Solo generation 0")
  tab.type("Slow note", "15")
  file = saved(tab, "Sound (WAV)")
  expect file.name == "snowflake.wav" and (F64(file.body.size) / 176_400.0).is_near(21.0, 0.01)

  // The sixth second has just the bass's F4. There's no F2 below it, nor the harp's E4.
  sixth = samples_in(file.body)[441_000..529_200]
  expect [87.3, 329.6, 349.2].filter(it => strength(sixth, it, sampled_at: 44_100.0) > 0.005)
    == [349.2]
}

test "with every generation muted, there's no sound to save" {
  tab = open_tab("/")
  for generation in 0..5 { tab.click("Hear generation {generation}") }
  tab.click("Save")
  expect tab.is_disabled("Sound (WAV)") and tab.is_disabled("Notes (MIDI)")
}

fn fingerprints(tab: BrowserTab) -> Text {
  files = ["Notes (MIDI)", "Picture (SVG)"].map(it => saved(tab, it))
  files.map(it => codec.hex(sha256(it.body)[..4])).join(" ")
}

test "the presets give the MIDI files and pictures that they always have" {
  (title, files) = each(
    ("Little Star", "b6b43299 2deeb291"),
    ("First Frost", "3f353229 297d5d6d"),
    ("Music Box", "cf1ccfb0 890623ad"),
    ("Fern", "cd8e25f9 c62a7562"),
    ("Sleigh Ride", "a1670c5d 3d491b95"),
    ("Diamonds", "0c62a32c 0664ed92"),
    ("Aurora", "368c9582 b0b10176"),
  )
  tab = open_tab("/")
  tab.click(title)
  expect fingerprints(tab) == files
}

// The page wrote these two before ornaments had ranges. The second has 18 generations.
const old_mixed = `{"melody":[0,4,4,-2,1,2],"ornaments":[`
  + `{"name":"Off","pattern":{"kind":"step","direction":"up"},"drawing":[2],"tint":"mint",`
  + `"is_on":false},{"name":"Skip","pattern":{"kind":"leap","direction":"down"},`
  + `"drawing":[null,2,5],"tint":"rose","is_on":true},{"name":"Any","pattern":{"kind":"anything",`
  + `"direction":"either"},"drawing":[3,-1],"tint":"ice","is_on":true}],"scale":"dorian",`
  + `"division":48,"slow_note":33}`

const old_deep = `{"melody":[0,0,3,3,4,4],"ornaments":[{"name":"Deep","pattern":{"kind":"anything",`
  + `"direction":"either"},"drawing":[null,null,null,null,1],"tint":"ice","is_on":true}],`
  + `"scale":"major","division":128,"slow_note":40}`

// The page wrote this one after it had ranges, and before it had Swing.
const old_ranged = `{"melody":[0,2,2,7,3,-1],"ornaments":[`
  + `{"name":"Early","pattern":{"kind":"anything","direction":"either"},"drawing":[1,null,4,2],`
  + `"tint":"lime","is_on":true,"last":2},{"name":"Late","pattern":{"kind":"anything",`
  + `"direction":"either"},"drawing":[3,-1],"tint":"rose","is_on":true,"first":2,"last":5}],`
  + `"scale":"minor","division":128,"slow_note":54}`

test "a link and a list from before there were ranges or Swing give the files that they did" {
  (old_text, titles, files) = each(
    (old_mixed, "Off, Skip, Any", "d23021a3 8314127e"),
    (old_deep, "Deep", "0d226dab 1115d3f2"),
    (old_ranged, "Early, Late", "c57ea188 eb51c294"),
  )
  linked = open_tab(link_to_json(old_text), browser: "friend")
  expect fingerprints(linked) == files and not linked.is_checked("Swing")

  tab = open_blank_tab()
  tab.store(:local, "shelf", `{"designs":[` + [old_mixed, old_deep, old_ranged].join(",") + "]}")
  tab.visit("/")
  tab.click("Yours")
  expect tab.texts(css(".summary small")) == ["Early, Late", "Deep", "Off, Skip, Any"]
  tab.click(css(".summary small", text: titles))
  expect fingerprints(tab) == files and not tab.is_checked("Swing")

  // It's written just as it was, so a store that's full needs no more room for it.
  expect tab.stored(:local, "snowflake") == old_text
}
