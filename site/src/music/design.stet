// All that a person chooses about a snowflake. It's what is saved, shared and undone.
import format { Flat }
import json { Json }
import ./growth { Generation, grow }
import ./note { Note, are_at_least, fills, room_is_limited, slow_note_ticks }
import ./ornament { Ornament, Tint, choose, steady_from }
import ./pattern { Direction, Kind, Pattern, compared_intervals }
import ./scale { Scale }
import ./swing { Feel }

pub const corners = 6
pub const lowest_pitch = -4
pub const highest_pitch = 8

// There's one for each tint.
pub const most_ornaments = 8

// The choices for the shortest note, as fractions of a slow note.
pub const divisions: List<Int> = [1, 2, 3, 4, 6, 8, 12, 16, 24, 32, 48, 64, 96, 128]

pub type Pitch = Int where lowest_pitch <= it <= highest_pitch
pub type Division = Int where 1 <= it <= 128 and divisions.has(it)
pub type Tenths = Int where 15 <= it <= 80

pub data Design is Json {
  melody: List<Pitch> where it.size == corners,
  ornaments: List<Ornament> where it.size <= most_ornaments,
  scale: Scale = :pentatonic,
  // The shortest note is a slow note divided by this.
  division: Division = 64,
  // How long a slow note lasts, in tenths of a second.
  slow_note: Tenths = 40,
  // It's flat, as an ornament's range is, so that a snowflake with no Swing is written as it was.
  feel: Flat<Feel> = Flat(Feel {}),
}

pub fn Design.is_swung(self) -> Bool { @feel.value.swing }

pub fn Design.set_swing(edit self, is_on: Bool) { @feel = Flat(Feel { swing: is_on }) }

pub fn Design.slow_note_seconds(self) -> F64 { F64(@slow_note) / 10.0 }

// The plain melody, and then each generation of it.
pub fn Design.generations(self) -> List<Generation> {
  claim terminates
  claim result.size > 0 and result[0].notes.size == corners

  // Every original note keeps its pitch and starting time in all generations.
  claim every generation in result {
    every corner, pitch in @melody {
      any kept in generation.notes {
        kept.pitch == pitch and kept.start == corner * slow_note_ticks
      }
    }
  }

  // Generations that play together never drift apart, fall silent or overlap themselves.
  claim every generation in result { fills(generation.notes, 0, corners * slow_note_ticks) }
  claim every generation in result { are_at_least(generation.notes, slow_note_ticks / @division) }

  // Counting in ticks doesn't let a note fall short of the chosen fraction.
  claim every generation in result {
    every note in generation.notes { (note.end - note.start) * @division >= slow_note_ticks }
  }

  // No design, even one from a stranger's link, swamps the page with notes.
  claim every generation in result { generation.notes.size <= 768 } by {
    prove slow_note_ticks / @division >= slow_note_ticks / 128
    room_is_limited(generation.notes, 0, corners * slow_note_ticks, slow_note_ticks / 128)
  }

  // This gives it the rest of what `grow` claims, for the design's own ornaments, shortest note and
  // Swing.
  claim result == grow(result[0].notes, @ornaments, slow_note_ticks / @division, @feel.value.swing)

  plain = List.filled_by(corners, corner => Note {
    pitch: @melody[corner],
    start: corner * slow_note_ticks,
    end: (corner + 1) * slow_note_ticks,
  })

  grow(plain, @ornaments, slow_note_ticks / @division, @is_swung())
}

// Adds a simple ornament with a name, a color and a pattern of its own, which wins some interval in
// every generation so that it has a chance to be heard. Of those patterns it gets the one that fits
// the fewest intervals, to leave the most to the others. Does nothing if there's no room.
pub fn Design.add_ornament(edit self) {
  if @ornaments.size == most_ornaments { return }
  var number = @ornaments.size + 1
  while @ornaments.any(it => it.name == "Ornament {number}") { number += 1 }
  tint = Tint.all.first_where(free => @ornaments.all(it => it.tint != free))
    else panic("There's a tint for each ornament.")

  patterns = Direction.all.flat_map(direction => Kind.all.map(kind => Pattern { kind, direction }))
  added = patterns
      .filter(free => @ornaments.all(it => it.pattern.describe() != free.describe()))
      .map(pattern => Ornament { name: "Ornament {number}", pattern, drawing: [3, 2], tint })
      .filter(it => would_win(it, @ornaments))
      .min_by(it => it.pattern.breadth())
    else panic("Nine patterns each outrank all others on some interval, so one of them is free.")
  @ornaments.push(added)
}

fn would_win(added: Ornament, rivals: List<Ornament>) -> Bool {
  together = rivals + [added]
  for generation in 1..=steady_from(together) {
    if compared_intervals.all(it => choose(together, it, generation) != rivals.size) {
      return false
    }
  }

  true
}
