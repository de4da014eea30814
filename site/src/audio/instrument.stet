// The instruments. Each note is a handful of sine waves that die away.
import math { tau }

// - `octave`: how many octaves away it doubles its notes, when the generations are spread out
// - `attack`, `sustain`, `release`: the seconds that it takes to speak, to fade, and to be damped
// - `pan`: from 0 on the left to 1 on the right
// - `harmonics`: the strength of each, from the first
pub table Instrument | label: Str | octave: Int | level: F64 | attack: F64 | sustain: F64
    | release: F64 | pan: F64 | harmonics: List<F64> {
  bass    | "Bass"    | -2 | 0.15  | 0.03  | 5.0 | 0.15 | 0.5  | [1.0, 0.75, 0.3]
  harp    | "Harp"    | -1 | 0.15  | 0.005 | 1.5 | 0.2  | 0.35 | [1.0, 0.3, 0.25, 0.12, 0.06]
  chimes  | "Chimes"  | 0  | 0.14  | 0.003 | 0.9 | 0.16 | 0.68 | [1.0, 0.1, 0.0, 0.22]
  celesta | "Celesta" | 1  | 0.075 | 0.002 | 0.4 | 0.1  | 0.25 | [1.0, 0.0, 0.12]
  glitter | "Glitter" | 2  | 0.045 | 0.001 | 0.2 | 0.08 | 0.8  | [1.0, 0.1]
}

pub fn instrument_for(generation: Int) -> Instrument {
  Instrument.all.get(generation) else :glitter
}

// A doubled note still sounds at its written pitch, this strongly.
const written_strength = 0.35
const inaudible = 0.00005

// One sine wave, kept as a point (x, y) that's turned a little at each sample.
pub type Partial {
  x: F64,
  y: F64 = 0.0,
  turn_cos: F64,
  turn_sin: F64,
  swell: F64 = 0.0,
  swell_step: F64,
  fade: F64,
  damped_fade: F64,
  pan: F64,
}

// The sine waves of one note. Those that couldn't be heard, or would alias, are left out.
pub fn Instrument.strike(
  self,
  hertz: F64,
  is_doubled: Bool,
  loudness: F64,
  rate: F64,
) -> List<Partial> {
  octave = if is_doubled { @octave } else { 0 }
  var partials = List<Partial?>()
  for at, strength in @harmonics {
    harmonic = F64(at + 1)
    partials.push(@partial(hertz.ldexp(octave) * harmonic, strength * loudness, harmonic, rate))
  }

  if octave != 0 {
    partials.push(@partial(hertz, written_strength * loudness, 1.0, rate))
  }

  partials.filter_map(it => it)
}

// Higher harmonics fade sooner, and shrill frequencies are softened.
fn Instrument.partial(self, hertz: F64, strength: F64, harmonic: F64, rate: F64) -> Partial? {
  if strength == 0.0 or not (20.0 < hertz < min(rate * 0.45, 16_000.0)) { return none }
  Partial {
    x: @level * strength / (hertz / 3500.0).hypot(1.0),
    turn_cos: (tau * hertz / rate).cos(),
    turn_sin: (tau * hertz / rate).sin(),
    swell_step: 1.0 / (@attack * rate),
    fade: (-harmonic.sqrt() / (@sustain * rate)).exp(),
    damped_fade: (-1.0 / (@release * rate)).exp(),
    pan: @pan,
  }
}

pub fn Partial.damp(edit self) { @fade = @damped_fade }

pub fn Partial.is_audible(self) -> Bool { @x.abs() + @y.abs() > inaudible }

// Adds its next samples to a block, in which left and right alternate.
pub fn Partial.add_to(edit self, edit block: [F32]) {
  for at in 0..block.size by 2 {
    x = (@x * @turn_cos - @y * @turn_sin) * @fade
    @y = (@x * @turn_sin + @y * @turn_cos) * @fade
    @x = x
    @swell = min(@swell + @swell_step, 1.0)
    block[at] += F32(@y * @swell * (1.0 - @pan))
    block[at + 1] += F32(@y * @swell * @pan)
  }
}
