// A recording: the growing lap, a whole lap, and the last echoes.
import ../audio/synth { Orders, Score, Synth }
import ../music/timeline { lap }

const tail_seconds = 3.0
const frames_in_block = 1024
const channels = 2
const bytes_in_frame = 4

pub fn record(score: Score, rate: Int = 44_100) -> List<u8> {
  var player = Synth(F64(rate)), samples = List<u8>()
  player.obey(Orders { is_playing: true, score })

  // It stops just short, so as not to strike the first note of a third lap.
  capture(edit player, (2.0 * lap * score.slow_note_seconds - 0.002) * F64(rate), edit samples)
  player.obey(Orders { is_playing: false })
  capture(edit player, tail_seconds * F64(rate), edit samples)
  header(rate, samples.size) + samples
}

fn capture(edit player: Synth, frames: F64, edit samples: List<u8>) {
  total = frames.round().to_int_clamped(0)
  for done in 0..total by frames_in_block {
    var block = List.filled(channels * min(frames_in_block, total - done), F32(0.0))
    player.fill(edit block)
    for sample in block {
      samples.put_le16(u16.wrap((F64(sample) * 32_767.0).to_int_clamped()))
    }
  }
}

fn header(rate: Int, size: Int) -> List<u8> {
  var bytes = List<u8>()
  bytes.extend("RIFF")
  bytes.put_le32(u32(36 + size))
  bytes.extend("WAVEfmt ")
  bytes.put_le32(16)  // This is the size of the format's description.
  bytes.put_le16(1)   // The samples are plain integers.
  bytes.put_le16(channels)
  bytes.put_le32(u32(rate))
  bytes.put_le32(u32(rate * bytes_in_frame))
  bytes.put_le16(bytes_in_frame)
  bytes.put_le16(8 * bytes_in_frame / channels)
  bytes.extend("data")
  bytes.put_le32(u32(size))
  bytes
}
