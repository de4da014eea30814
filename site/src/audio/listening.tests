// Measures sound, in which left and right samples alternate.
import math { tau }

pub const rate = 8000.0

pub fn silence(seconds: F64) -> List<F32> {
  List.filled(2 * (seconds * rate).to_int_clamped(0), F32(0.0))
}

// The sound in a WAV file.
pub fn samples_in(file: [u8]) -> List<F32> {
  List.filled_by(
    (file.size - 44) / 2,
    at => F32(i16.wrap(file.le16(44 + 2 * at) else 0)) / 32_768.0,
  )
}

pub fn peak(samples: [F32]) -> F64 { F64(samples.map(it => it.abs()).max() else 0.0) }

// The amplitude of one frequency, by a Fourier sum over a Hann window.
pub fn strength(samples: [F32], hertz: F64, sampled_at: F64 = rate) -> F64 {
  frames = samples.size / 2
  var real = 0.0, imaginary = 0.0
  for at in 0..frames {
    window = 1.0 - (tau * F64(at) / F64(frames)).cos()
    sample = F64(samples[2 * at] + samples[2 * at + 1]) * window
    angle = tau * (hertz * F64(at) / sampled_at).floor_mod(1.0)
    real += sample * angle.cos()
    imaginary += sample * angle.sin()
  }

  2.0 * real.hypot(imaginary) / F64(frames)
}
