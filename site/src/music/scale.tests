fn octave_of(scale: Scale) -> Text {
  List.filled_by(scale.semitones.size + 1, pitch => scale.note_name(pitch)).join(" ")
}

test octave_of {
  :pentatonic => "C4 D4 E4 G4 A4 C5"
  :major      => "C4 D4 E4 F4 G4 A4 B4 C5"
  :minor      => "C4 D4 E♭4 F4 G4 A♭4 B♭4 C5"
  :dorian     => "C4 D4 E♭4 F4 G4 A4 B♭4 C5"
  :lydian     => "C4 D4 E4 F♯4 G4 A4 B4 C5"
  :hirajoshi  => "C4 D4 E♭4 G4 A♭4 C5"
  :whole_tone => "C4 D4 E4 F♯4 A♭4 B♭4 C5"
}
