import ../audio/listening { peak, strength }
import ../audio/synth { Part }
import ../music/presets { little_star }

test "a recording has two laps of the music, and fades out" {
  bass = Part { generation: 0, notes: little_star.generations()[0] }
  file = record(Score { parts: [bass], slow_note_seconds: 0.5, is_doubled: false }, rate: 8000)

  // Six seconds of music less 2 ms, and three of echoes, are 71,984 frames of four bytes.
  expect file.size == 44 + 287_936 and file.le32(4) == 287_972 and file.le32(40) == 287_936
  expect file.starts_with("RIFF") and file.le16(22) == 2 and file.le32(24) == 8000
  samples = List.filled_by(143_968, at => F32(i16.wrap(file.le16(44 + 2 * at) else 0)) / 32_768.0)

  // The second lap's A4 lasts from five seconds to six.
  expect strength(samples[80_000..88_000], 440.0) > 0.1
  expect peak(samples[140_000..]) < 0.002
}
