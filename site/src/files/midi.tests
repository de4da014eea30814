import codec
import ../music/note { Note }

test "a file has the tempo and the notes, with a rest for one that's out of range" {
  beat = slow_note_ticks / 4
  notes: List<Note> = [
    Note { pitch: 0, start: 0, end: beat },
    Note { pitch: 99, start: beat, end: 2 * beat },
    Note { pitch: 4, start: 2 * beat, end: 4 * beat },
  ]
  file = write(Score { parts: [Part { generation: 1, notes }], slow_note_seconds: 2.0 })

  // A beat is 500,000 (07a120) microseconds. Delays of one and two beats are 81a860 and 82d140.
  expect codec.hex(file)
    == [
      "4d546864 00000006 0001 0002 5460",
      "4d54726b 0000000b 00ff5103 07a120 00ff2f00",
      "4d54726b 0000001a 00913c50 81a860813c00 81a860914550 82d140814500 00ff2f00",
    ].join("").replace(" ", "")
}
