// Reads a MIDI file back. It's written from the standard, and shares no code with the writer.

// Its times are in pulses. `device` is the MIDI port, and each of those has its own channels.
pub data Played { device: Int, channel: Int, key: Int, start: Int, end: Int }

pub data Song {
  pulses_in_beat: Int,
  microseconds_in_beat: Int? = none,
  tracks: List<List<Played>> = [],
}

type Reader { rest: [u8] }

fn Reader.bytes(edit self, count: Int) -> List<u8> {
  taken: List<u8> = @rest[..count]
  @rest = @rest[count..]
  taken
}

fn Reader.number(edit self, size: Int) -> Int {
  var number = 0
  for byte in @bytes(size) { number = number * 256 + byte }
  number
}

fn Reader.variable_number(edit self) -> Int {
  var number = 0
  loop {
    byte = @number(1)
    number = number * 128 + byte % 128
    if byte < 128 { return number }
  }
}

pub fn read_song(file: [u8]) -> Song {
  var reader = Reader { rest: file }
  expect reader.bytes(4) == "MThd".bytes and reader.number(4) == 6 and reader.number(2) == 1
  track_count = reader.number(2)
  var song = Song { pulses_in_beat: reader.number(2) }
  expect song.pulses_in_beat < 0x8000  // The top bit would mean frames of film.
  for _ in 0..track_count {
    expect reader.bytes(4) == "MTrk".bytes
    size = reader.number(4)
    song.read_track(reader.bytes(size))
  }

  expect reader.rest.is_empty()
  song
}

// A track has to play one note at a time, and end each one.
fn Song.read_track(edit self, events: [u8]) {
  var reader = Reader { rest: events }, notes = List<Played>(), now = 0, device = 0
  var held: Played? = none
  loop {
    now += reader.variable_number()
    status = reader.number(1)
    (first, second) = (reader.number(1), reader.number(1))
    expect first < 128 and second < 128
    match status {
      0x90..=0x9F => {
        expect held is none and second > 0
        held = Played { device, channel: status % 16, key: first, start: now, end: now }
      }
      0x80..=0x8F => {
        note = held.take() else panic("No note is held.")
        expect note.channel == status % 16 and note.key == first
        notes.push(Played { ..note, end: now })
      }
      0xFF if first == 0x51 => @microseconds_in_beat = reader.number(second)
      0xFF if first == 0x21 => device = reader.number(second)
      0xFF if first == 0x2F => break
      else => panic("That event isn't expected.")
    }
  }

  expect held is none and reader.rest.is_empty()
  @tracks.push(notes)
}
