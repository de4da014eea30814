// A reverberation: eight echoes of unrelated lengths, each of which feeds all the others.

const echo_seconds = [0.0371, 0.0437, 0.0533, 0.0619, 0.0713, 0.0797, 0.0899, 0.1013]

// The sound falls to about a third in this many seconds.
const fade_seconds = 0.42
const wetness = 0.11

type Echo { samples: List<F64>, at: Int = 0, heard: F64 = 0.0, fade: F64 }

pub type Hall { echoes: List<Echo> }

pub fn Hall.new(rate: F64) -> Hall {
  Hall {
    echoes: echo_seconds.map(seconds => Echo {
      samples: List.filled((seconds * rate).to_int_clamped(1), 0.0),
      fade: (-seconds / fade_seconds).exp(),
    }),
  }
}

// Adds the hall's sound to a block, in which left and right alternate.
pub fn Hall.add_to(edit self, edit block: [F32]) {
  for at in 0..block.size by 2 {
    var total = 0.0
    for edit echo in @echoes {
      // Averaging with the last sample dulls the sound a little at each bounce.
      echo.heard = 0.7 * echo.samples[echo.at] * echo.fade + 0.3 * echo.heard
      total += echo.heard
    }

    // The tiny offset keeps a long silence from sinking into subnormal numbers, which are slow.
    fed = F64(block[at] + block[at + 1]) / 2.0 - total * 2.0 / F64(@echoes.size) + 1.0e-20
    for index, edit echo in @echoes {
      echo.samples[echo.at] = echo.heard + fed
      echo.at = (echo.at + 1) % echo.samples.size
      block[at + index % 2] += F32(echo.heard * wetness)
    }
  }
}
