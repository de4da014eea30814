import codec
import ../audio/listening { peak, samples_in, strength }
import ../audio/synth { Part, parts_of }
import ../music/examples { swung, two_lifts }
import ../music/presets { little_star }

test "the header is the one that Python's wave module writes for a second of CD sound" {
  expect codec.hex(header(44_100, 176_400))
    == [
      "5249464634b1020057415645666d742010000000",
      "0100020044ac000010b10200040010006461746110b10200",
    ].join("")
}

test "a recording has two laps of the music, and fades out" {
  bass = Part { generation: 0, place: 0, notes: little_star.generations()[0].notes }
  file = record(Score { parts: [bass], slow_note_seconds: 0.5, is_doubled: false }, rate: 8000)

  // Six seconds of music less 2 ms, and three of echoes, are 71,984 frames of four bytes.
  expect file.size == 44 + 287_936 and file.le32(4) == 287_972 and file.le32(40) == 287_936
  expect file.starts_with("RIFF") and file.le16(22) == 2 and file.le32(24) == 8000
  samples = samples_in(file)

  // The second lap's A4 lasts from five seconds to six.
  expect strength(samples[80_000..88_000], 440.0) > 0.1
  expect peak(samples[140_000..]) < 0.002
}

test "a recording grows from the plain melody, in the score's scale and with its doubling" (
  is_doubled: Bool,
) {
  harp = Part { generation: 1, place: 1, notes: little_star.generations()[0].notes }
  score = Score { parts: [harp], scale: :whole_tone, slow_note_seconds: 0.5, is_doubled }
  samples = samples_in(record(score, rate: 8000))

  // Each slow note has 8000 samples. The harp joins at the second, and the last is A♭4, not A4.
  expect peak(samples[..8000]) == 0.0 and peak(samples[8000..9000]) > 0.05
  last = samples[40_000..48_000]
  expect [392.0, 415.3, 440.0].max_by(it => strength(last, it)) == 415.3
  expect strength(last, 415.3) > 0.05
  expect if is_doubled { strength(last, 207.7) > 0.05 } else { strength(last, 207.7) < 0.001 }
}

test "a recording swings" {
  parts = parts_of(swung(two_lifts).generations())[2..]
  score = Score { parts, scale: :major, slow_note_seconds: 5.4, is_doubled: false }
  second_lap = samples_in(record(score, rate: 8000))[16 * 32_400..]

  // F4, E4, B3 and the next C4 are each silent until their millisecond, and sound from then on.
  for (hertz, start) in [(349.2, 2400), (329.6, 3600), (246.9, 4800), (261.6, 5400)] {
    expect strength(second_lap[16 * (start - 150)..16 * start], hertz) < 0.01
    expect strength(second_lap[16 * start..16 * (start + 150)], hertz) > 0.1
  }
}
