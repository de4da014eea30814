import codec
import ../audio/synth { parts_of }
import ../music/design { Design }
import ../music/examples { ornament_for }
import ../music/note { Note }
import ../music/presets { little_star }
import ./midi_reading { Song, read_song }

// Each generation takes only a sixth from the longest note, so there are 18 of them.
const deep = Design {
  ..little_star,
  ornaments: [ornament_for(:anything, [none, none, none, none, 1])],
  division: 128,
}

fn song_of(design: Design) -> Song {
  parts = parts_of(design.generations())
  score = Score { parts, scale: design.scale, slow_note_seconds: design.slow_note_seconds() }
  read_song(write(score))
}

fn expect_every_note(design: Design) {
  (song, lines) = (song_of(design), design.generations())
  expect song.microseconds_in_beat == design.slow_note * 25_000
  expect song.tracks.size == 1 + lines.size and song.tracks[0].is_empty()
  pulses_in_bar = 4 * song.pulses_in_beat
  for place, line in lines {
    expected = line.notes.map(
      note => (
        design.scale.key(note.pitch),
        note.start * pulses_in_bar / slow_note_ticks,
        note.end * pulses_in_bar / slow_note_ticks,
      )
    )

    expect song.tracks[1 + place].map(it => (it.key, it.start, it.end))
      == expected.filter(it => 0 <= it.0 <= 127)
  }
}

test "a file has the tempo and the notes, with a rest for one that's out of range" {
  beat = slow_note_ticks / 4
  notes: List<Note> = [
    Note { pitch: 0, start: 0, end: beat },
    Note { pitch: 99, start: beat, end: 2 * beat },
    Note { pitch: 4, start: 2 * beat, end: 4 * beat },
  ]
  file = write(Score { parts: [Part { generation: 1, place: 1, notes }], slow_note_seconds: 2.0 })

  // A beat is 500,000 (07a120) microseconds. Delays of one and two beats are 81a860 and 82d140.
  expect codec.hex(file)
    == [
      "4d546864 00000006 0001 0002 5460",
      "4d54726b 0000000b 00ff5103 07a120 00ff2f00",
      "4d54726b 0000001a 00913c50 81a860813c00 81a860914550 82d140814500 00ff2f00",
    ].join("").replace(" ", "")
}

test "any design reads back with every note at its pitch and time" (design: Design) {
  expect_every_note(design)
}

test "a deep design reads back in every scale" (scale: Scale) {
  expect_every_note(Design { ..deep, scale })
}

test "the lowest and the highest key are kept, and those just beyond are rests" {
  notes = List.filled_by(4, at => Note {
    pitch: [-36, -35, 39, 40][at],
    start: at * slow_note_ticks,
    end: (at + 1) * slow_note_ticks,
  })

  song = read_song(write(Score { parts: [Part { generation: 0, place: 0, notes }], scale: :minor }))
  expect song.tracks[1].map(it => (it.key, it.start / song.pulses_in_beat)) == [(0, 4), (127, 8)]
}

test "no generation is on the drums' channel" {
  tracks = song_of(deep).tracks[1..]
  expect tracks.size == 18
  for track in tracks {
    expect not track.is_empty() and track.all(it => it.channel != 9)
  }
}

// Every generation strikes the melody's key at each corner. On a shared channel, the first to let
// go of it would silence the other.
test "no generation cuts short another's note" {
  tracks = song_of(deep).tracks[1..]
  endings = tracks.flat_map(it => it)
  for track in tracks {
    for note in track {
      expect endings.filter(
        it => (it.device, it.channel, it.key) == (note.device, note.channel, note.key)
          and note.start < it.end < note.end
      ) == []
    }
  }
}
