import ./listening { rate, silence, strength }

fn played(instrument: Instrument, is_doubled: Bool) -> List<F32> {
  var samples = silence(0.2), partials = instrument.strike(440.0, is_doubled, 1.0, rate)
  for edit partial in partials { partial.add_to(edit samples) }
  samples
}

test "every instrument sounds the written pitch, doubled or not" (
  instrument: Instrument,
  is_doubled: Bool,
) {
  samples = played(instrument, is_doubled)
  expect strength(samples, 440.0) > 0.008
  expect strength(samples, 466.2) < 0.001 and strength(samples, 415.3) < 0.001
}

test "doubling puts the bass two octaves down, and the glitter two up" {
  expect strength(played(:bass, true), 110.0) > 0.1
  expect strength(played(:bass, false), 110.0) < 0.001
  expect strength(played(:glitter, true), 1760.0) > 0.02
  expect strength(played(:glitter, false), 1760.0) < 0.001
}

test "a note that has climbed out of hearing is silent, and doesn't alias" {
  expect Instrument.glitter.strike(30_000.0, true, 1.0, 48_000.0).is_empty()
}
