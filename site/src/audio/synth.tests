import ../music/design { Design, Pitch }
import ../music/examples { swung, two_lifts }
import ../music/note { slow_note_ticks }
import ../music/presets { little_star }
import ./listening { peak, rate, silence, strength }

// Every key from G3 to C5, from a table of a piano's frequencies.
const piano: List<(Text, F64)> = [
  ("G3", 196.0), ("A♭3", 207.7), ("A3", 220.0), ("B♭3", 233.1), ("B3", 246.9), ("C4", 261.6),
  ("D♭4", 277.2), ("D4", 293.7), ("E♭4", 311.1), ("E4", 329.6), ("F4", 349.2), ("F♯4", 370.0),
  ("G4", 392.0), ("A♭4", 415.3), ("A4", 440.0), ("B♭4", 466.2), ("B4", 493.9), ("C5", 523.3),
]

// The generations that are heard, at their written pitches, with two seconds to a slow note.
fn score_of(design: Design, heard: fn(Int) -> Bool) -> Score {
  parts = parts_of(design.generations()).filter(it => heard(it.generation))
  Score { parts, slow_note_seconds: 2.0, is_doubled: false }
}

// A part whose notes share the lap equally.
fn part_of(generation: Int, pitches: [Int]) -> Part {
  length = 6 * slow_note_ticks / pitches.size
  notes = List.filled_by(pitches.size, at => Note {
    pitch: pitches[at],
    start: at * length,
    end: (at + 1) * length,
  })

  Part { generation, place: generation, notes }
}

// It starts on the orders that the page would give, and by default after the growing lap.
fn performing(score: Score, from: F64 = 6.0) -> Synth {
  var synth = Synth(rate)
  synth.obey(Orders { is_playing: true, score, jump: from })
  synth
}

fn listen(edit synth: Synth, seconds: F64) -> List<F32> {
  var samples = silence(seconds)
  synth.fill(edit samples)
  samples
}

// Names the loudest note in each of the next few stretches of time.
fn transcribe(edit synth: Synth, count: Int, seconds: F64) -> Text {
  var heard = List<Text>()
  for _ in 0..count {
    samples = listen(edit synth, seconds)
    (name, _) = piano.max_by(((_, hertz)) => strength(samples, hertz)) else panic("There are keys.")
    heard.push(name)
  }

  heard.join(" ")
}

test "the bass plays the melody, and comes round again" {
  var synth = performing(score_of(little_star, it => it == 0), from: 0.0)
  expect transcribe(edit synth, 7, 2.0) == "C4 C4 G4 G4 A4 A4 C4"
  expect synth.position.is_near(7.0, 0.0001)
}

test "the first generation plays the turn and then the run, in time" {
  var synth = performing(score_of(little_star, it => it == 1))
  expect transcribe(edit synth, 9, 0.5) == "C4 D4 C4 A3 C4 C4 D4 E4 G4"
}

test "the score is played in its own scale" (scale: Scale) {
  pitches = List.filled_by(scale.semitones.size + 2, at => at - 1)
  var synth = performing(Score {
    parts: [part_of(2, pitches)],
    scale,
    slow_note_seconds: 0.3 * F64(pitches.size) / 6.0,
  })

  expect transcribe(edit synth, pitches.size, 0.3)
    == pitches.map(it => scale.note_name(it)).join(" ")
}

test "a change of scale retunes the note that's sounding, and a chime" {
  score = Score { parts: [part_of(2, [3])] }
  var synth = performing(score)
  expect transcribe(edit synth, 1, 0.5) == "G4"
  synth.obey(Orders { is_playing: true, score: Score { ..score, scale: :major } })
  expect transcribe(edit synth, 1, 0.5) == "F4"
  synth.obey(Orders { is_playing: false, score: Score { ..score, scale: :minor }, chime: 2 })
  expect transcribe(edit synth, 1, 0.5) == "E♭4"
}

test "Octaves spreads the generations from bass to top line, and the written pitch still sounds" {
  (generation, doubling) =
    each((0, 110.0), (1, 220.0), (2, 440.0), (3, 880.0), (4, 1760.0), (5, 1760.0), (17, 1760.0))
  is_doubled = each(true, false)

  // The written note is A4, at 440 Hz.
  var synth = performing(Score { parts: [part_of(generation, [4])], is_doubled })
  samples = listen(edit synth, 0.2)
  loudest = [55.0, 110.0, 220.0, 440.0, 880.0, 1760.0, 3520.0].max_by(it => strength(samples, it))
  expect loudest == if is_doubled { doubling } else { 440.0 }
  expect strength(samples, 440.0) > 0.008
}

test "on the growing lap, a generation waits for its corner" {
  var synth = performing(score_of(little_star, it => it == 1), from: 0.0)
  expect peak(listen(edit synth, 1.99)) < 0.0001
  expect peak(listen(edit synth, 0.05)) > 0.05
}

// Seven generations, which hold the white keys from D4 to C5. Their harmonics are all higher.
fn chord() -> Score {
  parts = List.filled_by(7, generation => part_of(generation, List.filled(6, generation + 1)))
  Score { parts, scale: :major, slow_note_seconds: 4.0, is_doubled: false }
}

// Names every note that sounds as the next slow note begins, and then waits that one out.
fn next_chord(edit synth: Synth) -> Text {
  samples = listen(edit synth, 0.25)
  _ = listen(edit synth, 3.75)
  piano.filter(((_, hertz)) => strength(samples, hertz) > 0.01).map(it => it.0).join(" ")
}

test "a generation joins at each corner, and the rest at the last, and they play together" {
  var synth = performing(chord())
  synth.obey(Orders { is_playing: true, jump: 0.0 })
  for expected in ["D4", "D4 E4", "D4 E4 F4", "D4 E4 F4 G4", "D4 E4 F4 G4 A4"] {
    expect next_chord(edit synth) == expected
  }

  for _ in 0..2 { expect next_chord(edit synth) == "D4 E4 F4 G4 A4 B4 C5" }
}

test "a generation joins by its place, whatever its number" {
  var score = chord()
  score.parts.retain(it => it.generation is 0 | 3 | 6)
  for place, edit part in score.parts { part.place = place }
  var synth = performing(score)
  synth.obey(Orders { is_playing: true, jump: 0.0 })
  for expected in ["D4", "D4 G4", "D4 G4 C5"] { expect next_chord(edit synth) == expected }
}

test "muting some generations leaves the others playing" {
  var score = chord(), synth = performing(chord())
  expect next_chord(edit synth) == "D4 E4 F4 G4 A4 B4 C5"
  score.parts.retain(it => it.generation is 1 | 3 | 6)
  synth.obey(Orders { is_playing: true, score })
  _ = next_chord(edit synth)  // The muted notes take a moment to die away.
  expect next_chord(edit synth) == "E4 G4 C5"
}

// How strong C4 is over the first tenth of a second, if Glitter's first few generations strike it.
fn glitter_strength(count: Int, others: List<Part> = []) -> F64 {
  parts = others + List.filled_by(count, at => part_of(4 + at, [0]))
  var synth = performing(Score { parts, is_doubled: false })
  strength(listen(edit synth, 0.1), 261.63)
}

test "four generations of Glitter are twice as strong as one, and n are √n times as strong" {
  (count, times) = each((4, 2.0), (2, 1.414), (3, 1.732), (9, 3.0))
  expect (glitter_strength(count) / glitter_strength(1)).is_near(times, 0.01)
}

test "generations on other instruments take none of an instrument's loudness" {
  // They play G4, which has no harmonic near C4.
  others = [part_of(2, [3]), part_of(3, [3])]
  expect (glitter_strength(4, others: others) / glitter_strength(4)).is_near(1.0, 0.01)
}

test "a repeated note is struck again" {
  var synth = performing(Score { parts: [part_of(4, [4, 4, 4])] })
  _ = listen(edit synth, 1.9)
  expect peak(listen(edit synth, 0.1)) < 0.001
  expect peak(listen(edit synth, 0.02)) > 0.03
}

test "the quickest notes are each struck within a millisecond of their time" {
  seconds_each = 1.5 / 128.0
  part = part_of(7, List.filled(768, 0))
  var synth = Synth(44_100.0)
  synth.obey(Orders {
    is_playing: true,
    score: Score { parts: [part], slow_note_seconds: 1.5 },
    jump: 6.0,
  })

  // It stops a millisecond before each note, and a millisecond after.
  var frames = 0
  for at in 1..part.notes.size {
    for (offset, due) in [(-0.001, part.notes[at - 1]), (0.001, part.notes[at])] {
      target = ((F64(at) * seconds_each + offset) * 44_100.0).to_int_clamped()
      var block = List.filled(2 * (target - frames), F32(0.0))
      synth.fill(edit block)
      frames = target
      expect synth.voices.get(7)?.held == Held { start: due.start, piano_key: 60, is_doubled: true }
    }
  }
}

test "pausing or muting lets the sound die away" (is_paused: Bool) {
  var synth = performing(score_of(little_star, _ => true))
  expect peak(listen(edit synth, 0.5)) > 0.1
  if is_paused { synth.is_playing = false } else { synth.score.parts.clear() }
  _ = listen(edit synth, 3.0)
  expect peak(listen(edit synth, 0.5)) < 0.001
  expect synth.position.is_near(if is_paused { 6.25 } else { 8.0 }, 0.0001)
}

test "a note that's retuned while it sounds is heard at once" {
  var synth = performing(score_of(little_star, it => it == 0), from: 0.0)
  expect transcribe(edit synth, 1, 0.5) == "C4"
  synth.score.parts[0].notes[0].pitch = 2
  expect transcribe(edit synth, 1, 0.5) == "E4"
}

fn harp_of(design: Design) -> Score {
  parts = parts_of(design.generations())[1..2]
  Score { parts, scale: :major, slow_note_seconds: 5.4, is_doubled: false }
}

test "Swing is heard at once, from the same place in the loop" {
  // The E4 starts at 2.7 s when it's even, and at 3.6 s when it swings.
  var synth = performing(harp_of(two_lifts))
  expect transcribe(edit synth, 10, 0.3) == "C4 ".repeat(9) + "E4"
  reached = synth.obey(Orders { is_playing: true, score: harp_of(swung(two_lifts)) })
  expect reached.is_near(6.0 + 3.0 / 5.4, 0.0001)
  expect transcribe(edit synth, 4, 0.3) == "C4 C4 E4 E4"
}

test "starting again during the first note strikes it again" {
  var synth = performing(Score { parts: [part_of(1, [4, 4, 4, 4, 4, 4])], slow_note_seconds: 8.0 })
  fresh = peak(listen(edit synth, 0.2))
  _ = listen(edit synth, 7.0)
  synth.obey(Orders { is_playing: true, jump: 6.0 })
  expect peak(listen(edit synth, 0.2)).is_near(fresh, 0.01)
}

test "switching Octaves off stops the doubling of the note that's sounding" {
  score = Score { parts: [part_of(0, [4, 4, 4, 4, 4, 4])], slow_note_seconds: 8.0 }
  var synth = performing(score)
  expect strength(listen(edit synth, 0.2), 110.0) > 0.1
  synth.obey(Orders { is_playing: true, score: Score { ..score, is_doubled: false } })
  _ = listen(edit synth, 3.0)
  expect strength(listen(edit synth, 0.2), 110.0) < 0.001
}

type Change = retune(Pitch) | rescale(Scale) | switch_octaves | jump(Bool)

test "after any change, the bass soon sounds as it would have if it had started that way" (
  is_doubled: Bool,
  change: Change,
) {
  var score = Score { parts: [part_of(0, List.filled(6, 4))], slow_note_seconds: 8.0, is_doubled }
  var changed = performing(score)
  var jump: F64? = none
  _ = listen(edit changed, 1.0)
  match change {
    :retune(pitch) => score.parts[0].notes[0].pitch = pitch
    :rescale(scale) => score.scale = scale
    :switch_octaves => score.is_doubled = not is_doubled
    :jump(is_to_same_note) => jump = if is_to_same_note { 6.0 } else { 7.0 }
  }

  changed.obey(Orders { is_playing: true, score, jump })
  var fresh = performing(score)

  // The old note's echoes take about two seconds to die away.
  (heard, right) = (listen(edit changed, 3.0), listen(edit fresh, 3.0))
  written = score.scale.hertz(score.parts[0].notes[0].pitch)
  is_undisturbed = written == 440.0 and jump is none and score.is_doubled == is_doubled

  // A note that nothing has touched rings on, and has had a second longer to fade.
  share = if is_undisturbed { (-1.0 / Instrument.bass.sustain).exp() } else { 1.0 }
  lowest = if score.is_doubled { written / 4.0 } else { written }
  expect strength(heard[40_000..], lowest).is_near(share * strength(right[40_000..], lowest), 0.005)
  if not is_undisturbed {
    expect peak(List.filled_by(8000, at => heard[40_000 + at] - right[40_000 + at])) < 0.005
  }
}

test "a chime sounds while the score is paused, unless the volume is off" {
  var synth = Synth(rate)
  synth.chime(4)
  expect transcribe(edit synth, 1, 0.2) == "A4"
  synth.volume = 0.0
  expect peak(listen(edit synth, 0.1)) == 0.0
}

test "any design is heard at a corner, where every voice strikes, and stays clear of clipping" (
  design: Design,
) {
  var synth = performing(score_of(design, _ => true))
  expect 0.05 < peak(listen(edit synth, 0.05)) < 0.9
}

test "only peaks are bent" {
  expect round_off(-0.5) == -0.5
  expect 0.7 < round_off(0.8) < 0.8 and -0.9 < round_off(-50.0) < -0.8
}
