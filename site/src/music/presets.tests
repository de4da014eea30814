import ./growth { times_used }

test "a preset uses all of its ornaments, and grows at least three times" {
  chosen = Preset.all[each(0..Preset.all.size)].design
  generations = chosen.generations()
  expect generations.size > 3
  for index in 0..chosen.ornaments.size { expect times_used(generations, index) > 0 }
}
