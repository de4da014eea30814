// Notes in time. Time is counted in whole ticks, so that spans meet exactly.

// It can be divided by 2, 3, 4, 5 or 6 many times over. That's enough that rounding never decides
// whether a note is too short, which design.tests checks for every length.
pub const slow_note_ticks = 96 * 60.pow(6)

// `pitch` is in steps of the scale. `ornament` is the position of the ornament that last shaped the
// note, and is none for a note of the plain melody.
pub data Note { pitch: Int, start: Int, end: Int, ornament: Int? = none }

pub fn Note.length(self) -> Int { @end - @start }

// The interval from a note to the next. A line is a loop, so its last note leads to its first.
pub fn interval_after(line: [Note], index: Int) -> Int {
  require 0 <= index < line.size
  claim line[index].pitch + result == line[(index + 1) % line.size].pitch

  next = if index + 1 < line.size { line[index + 1] } else { line[0] }
  next.pitch - line[index].pitch
}

// The notes run from `start` to `end`, with no gap and no overlap.
pub spec fn fills(notes: [Note], start: Int, end: Int) -> Bool {
  notes.size > 0
    and notes[0].start == start
    and notes[notes.size - 1].end == end
    and every at in 1..notes.size { notes[at - 1].end == notes[at].start }
}

pub spec fn are_at_least(notes: [Note], shortest: Int) -> Bool {
  every note in notes { note.end - note.start >= shortest }
}

// A span has room for only so many notes.
pub proof fn room_is_limited(notes: [Note], start: Int, end: Int, shortest: Int) {
  require fills(notes, start, end) and are_at_least(notes, shortest)
  claim notes.size * shortest <= end - start

  if notes.size > 1 { room_is_limited(notes[1..], notes[1].start, end, shortest) }
}

// Each of the earlier notes is among the later ones, with its pitch and its starting time.
pub spec fn keeps(later: [Note], earlier: [Note]) -> Bool {
  every note in earlier {
    any kept in later { kept.pitch == note.pitch and kept.start == note.start }
  }
}

// The position of the note that's sounding at this tick.
pub fn index_at(line: [Note], tick: Int) -> Int {
  claim every start: Int {
    every end: Int {
      if fills(line, start, end) and start <= tick < end {
        0 <= result < line.size and line[result].start <= tick < line[result].end
      }
    }
  }

  line.partition_point(it => it.end <= tick)
}

// The notes that lie between two ticks, each of which is where some note starts or ends.
pub fn notes_between(line: [Note], start: Int, end: Int) -> [Note] {
  line[index_at(line, start)..index_at(line, end)]
}
