import ../music/design { Design }
import ../music/presets { little_star }
import ./listening { peak, rate, silence, strength }

// G3, A3, C4, D4, E4, G4, A4 and C5, from a table of a piano's frequencies.
const names: List<Text> = ["G3", "A3", "C4", "D4", "E4", "G4", "A4", "C5"]
const frequencies = [196.0, 220.0, 261.6, 293.7, 329.6, 392.0, 440.0, 523.3]

fn playing(design: Design, heard: fn(Int) -> Bool, position: F64) -> Synth {
  lines = design.generations()
  parts = List.filled_by(lines.size, generation => Part { generation, notes: lines[generation] })
  var synth = Synth(rate)
  synth.score = Score {
    parts: parts.filter(it => heard(it.generation)),
    slow_note_seconds: 2.0,
    is_doubled: false,
  }

  synth.position = position
  synth.is_playing = true
  synth
}

fn listen(edit synth: Synth, seconds: F64) -> List<F32> {
  var samples = silence(seconds)
  synth.fill(edit samples)
  samples
}

// Names the loudest note in each of the next few stretches of time.
fn transcribe(edit synth: Synth, count: Int, seconds: F64) -> Text {
  var heard = List<Text>()
  for _ in 0..count {
    samples = listen(edit synth, seconds)
    loudest = List.filled_by(names.size, at => at).max_by(at => strength(samples, frequencies[at]))
    heard.push(names[loudest else panic("There are names.")])
  }

  heard.join(" ")
}

test "the bass plays the melody, and comes round again" {
  var synth = playing(little_star, it => it == 0, 0.0)
  expect transcribe(edit synth, 7, 2.0) == "C4 C4 G4 G4 A4 A4 C4"
  expect synth.position.is_near(7.0, 0.0001)
}

test "the first generation plays the turn and then the run, in time" {
  var synth = playing(little_star, it => it == 1, 6.0)
  expect transcribe(edit synth, 9, 0.5) == "C4 D4 C4 A3 C4 C4 D4 E4 G4"
}

test "on the growing lap, a generation waits for its corner" {
  var synth = playing(little_star, it => it == 1, 0.0)
  expect peak(listen(edit synth, 1.99)) < 0.0001
  expect peak(listen(edit synth, 0.05)) > 0.05
}

test "pausing or muting lets the sound die away" (is_paused: Bool) {
  var synth = playing(little_star, _ => true, 6.0)
  expect peak(listen(edit synth, 0.5)) > 0.1
  if is_paused { synth.is_playing = false } else { synth.score.parts.clear() }
  _ = listen(edit synth, 3.0)
  expect peak(listen(edit synth, 0.5)) < 0.001
  expect synth.position.is_near(if is_paused { 6.25 } else { 8.0 }, 0.0001)
}

test "a note that's retuned while it sounds is heard at once" {
  var synth = playing(little_star, it => it == 0, 0.0)
  expect transcribe(edit synth, 1, 0.5) == "C4"
  synth.score.parts[0].notes[0].pitch = 2
  expect transcribe(edit synth, 1, 0.5) == "E4"
}

test "a chime sounds while the score is paused, unless the volume is off" {
  var synth = Synth(rate)
  synth.chime(4)
  expect transcribe(edit synth, 1, 0.2) == "A4"
  synth.volume = 0.0
  expect peak(listen(edit synth, 0.1)) == 0.0
}

test "any design is heard at a corner, where every voice strikes, and stays clear of clipping" (
  design: Design,
) {
  var synth = playing(design, _ => true, 6.0)
  expect 0.05 < peak(listen(edit synth, 0.05)) < 0.9
}

test "only peaks are bent" {
  expect round_off(-0.5) == -0.5
  expect 0.7 < round_off(0.8) < 0.8 and -0.9 < round_off(-50.0) < -0.8
}
