// Snowflakes to start from.
import format { Flat }
import ./design { Design }
import ./ornament { Drawing, Ornament, Tint }
import ./pattern { Direction, Kind, Pattern }
import ./range { Range }

fn rule(
  name: Str,
  tint: Tint,
  kind: Kind,
  drawing: Drawing,
  going: Direction = :either,
  range: Range = Range {},
) -> Ornament {
  Ornament { name, tint, drawing, pattern: Pattern { kind, direction: going }, range: Flat(range) }
}

// The first six notes of "Twinkle, Twinkle, Little Star".
pub const little_star = Design {
  melody: [0, 0, 3, 3, 4, 4],
  ornaments: [
    rule("Turn", :cobalt, :repeat, [1, 0, -1]),
    rule("Run", :violet, :leap, [1, 2, 3]),
    rule("Lilt", :ice, :step, [-1, 3]),
    rule("Flick", :rose, :anything, [3]),
  ],
  division: 96,
  slow_note: 48,
}

const first_frost = Design {
  melody: [7, 4, 5, 2, 3, 4],
  ornaments: [
    rule("Swoop", :violet, :leap, [-1, 2]),
    rule("Mordent", :ice, :step, [-1, 0]),
    rule("Sigh", :mint, :step, [3, 2], going: :down),
  ],
  scale: :minor,
  division: 96,
  slow_note: 54,
}

const music_box = Design {
  melody: [0, 4, 2, 7, 3, 5],
  ornaments: [
    rule("Arpeggio", :rose, :leap, [2, 4, 6]),
    rule("Passing note", :peach, :skip, [1]),
    rule("Curl", :violet, :anything, [3, 4]),
  ],
  scale: :major,
  division: 48,
  slow_note: 36,
}

const fern = Design {
  melody: [0, 1, 2, 3, 2, 1],
  ornaments: [
    rule("Frond", :mint, :step, [1, 3, 2, 0]),
    rule("Tendril", :lime, :anything, [1, 2, 4, 3]),
  ],
  scale: :hirajoshi,
  division: 128,
  slow_note: 75,
}

const sleigh_ride = Design {
  melody: [0, 0, 4, 4, -1, -1],
  ornaments: [
    rule("Jingle", :coral, :repeat, [none, 0, 2, 4, 2]),
    rule("Gallop", :ice, :leap, [none, 2, 6, none, 5]),
    rule("Trot", :cobalt, :anything, [4, 2]),
  ],
  scale: :dorian,
  division: 64,
  slow_note: 36,
}

const diamonds = Design {
  melody: [0, 3, 0, 4, 1, 4],
  ornaments: [
    rule("Prism", :ice, :leap, [3, 6, 1]),
    rule("Glint", :rose, :skip, [5]),
    rule("Shiver", :violet, :wide_leap, [-2, 3]),
  ],
  scale: :whole_tone,
  division: 128,
  slow_note: 64,
}

// Each instrument has a figure of its own, from broad arches in the harp to trills in the glitter.
const aurora = Design {
  melody: [0, 2, 4, 5, 3, 1],
  ornaments: [
    rule("Arch", :mint, :anything, [4, 6], range: Range { last: 1 }),
    rule("Sway", :violet, :anything, [2, 1], range: Range { first: 2, last: 2 }),
    rule("Glide", :ice, :anything, [1], range: Range { first: 3, last: 3 }),
    rule("Trill", :rose, :step, [1, 0, 1], range: Range { first: 4 }),
  ],
  scale: :lydian,
  division: 96,
  slow_note: 60,
}

pub table Preset | title: Str    | design: Design {
  little_star    | "Little Star" | little_star
  first_frost    | "First Frost" | first_frost
  music_box      | "Music Box"   | music_box
  fern           | "Fern"        | fern
  sleigh_ride    | "Sleigh Ride" | sleigh_ride
  diamonds       | "Diamonds"    | diamonds
  aurora         | "Aurora"      | aurora
}
