import codec
import sha256 { sha256 }
import ./growth { times_used }

test "a preset uses all of its ornaments, and grows at least three times" {
  chosen = Preset.all[each(0..Preset.all.size)].design
  generations = chosen.generations()
  expect generations.size > 3
  for index in 0..chosen.ornaments.size { expect times_used(generations, index) > 0 }
}

fn fingerprint(design: Design) -> Text {
  notes = design.generations().flat_map(line => line.notes.map(it => "{it.pitch}@{it.start}"))
  codec.hex(sha256(notes.join(" "))[..4])
}

test "the presets have the notes that they've always had" {
  expect Preset.all.map(it => fingerprint(it.design))
    == ["93ca84a4", "1330a362", "3416d830", "7897f2b4", "8e3867af", "bf22252a", "0a604318"]
}

test "Aurora has broad arches in the harp, and trills at the top" {
  generations = aurora.generations()
  expect generations.size == 5
  expect generations[1].notes[..4].map(it => it.pitch) == [0, 4, 6, 2]
  expect generations[4].notes[..4].map(it => it.pitch) == [0, 1, 0, 1]

  // Each ornament is used in just one generation.
  for index in 0..4 {
    expect times_used(generations[index..index + 2], index) == times_used(generations, index)
  }
}
