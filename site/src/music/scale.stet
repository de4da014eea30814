// Turns steps of a scale into pitches that can be named and heard. Step 0 is middle C.

pub table Scale | label: Str   | semitones: List<Int> {
  pentatonic    | "Pentatonic" | [0, 2, 4, 7, 9]
  major         | "Major"      | [0, 2, 4, 5, 7, 9, 11]
  minor         | "Minor"      | [0, 2, 3, 5, 7, 8, 10]
  dorian        | "Dorian"     | [0, 2, 3, 5, 7, 9, 10]
  lydian        | "Lydian"     | [0, 2, 4, 6, 7, 9, 11]
  hirajoshi     | "Hirajōshi"  | [0, 2, 3, 7, 8]
  whole_tone    | "Whole tone" | [0, 2, 4, 6, 8, 10]
}

const middle_c = 60
const letters: List<Text> = ["C", "D♭", "D", "E♭", "E", "F", "F♯", "G", "A♭", "A", "B♭", "B"]

// The pitch's key on a piano, as MIDI numbers them.
pub fn Scale.key(self, pitch: Int) -> Int {
  size = @semitones.size
  middle_c + 12 * pitch.floor_div(size) + @semitones[pitch.floor_mod(size)]
}

// No two steps sound alike or out of order, and a scale comes round again at the octave.
pub proof fn scale_rises(scale: Scale, pitch: i32) {
  claim scale.key(0) == 60
  claim scale.key(pitch) < scale.key(Int(pitch) + 1)
  claim scale.key(pitch + scale.semitones.size) == scale.key(pitch) + 12
}

pub fn Scale.note_name(self, pitch: Int) -> Text {
  key = @key(pitch)
  "{letters[key.floor_mod(12)]}{key.floor_div(12) - 1}"
}

pub fn hertz_of(key: Int) -> F64 { 440.0 * (F64(key - 69) / 12.0).exp2() }

pub fn Scale.hertz(self, pitch: Int) -> F64 { hertz_of(@key(pitch)) }

expect [-1, 0, 3, 5].map(it => Scale.pentatonic.note_name(it)) == ["A3", "C4", "G4", "C5"]
expect [-7, 2, 6].map(it => Scale.minor.note_name(it)) == ["C3", "E♭4", "B♭4"]
expect Scale.major.hertz(5) == 440.0 and Scale.major.hertz(-2) == 220.0
