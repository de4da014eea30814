import json
import ./growth { spell_out }
import ./ornament { Drawing, Height, most_beats }
import ./presets { little_star }

// A slow model of the rules, which shares no code with them. It keeps time as exact fractions of a
// slow note, where the real thing counts ticks.
data ModelNote { pitch: Int, above: i128, below: i128 }

fn model_fits(ornament: Ornament, interval: Int) -> Bool {
  if ornament.pattern.kind == :repeat { return interval == 0 }
  if ornament.pattern.direction == :up and interval <= 0 { return false }
  if ornament.pattern.direction == :down and interval >= 0 { return false }
  match ornament.pattern.kind {
    :step => interval.abs() == 1
    :skip => interval.abs() == 2
    :leap => interval.abs() >= 3
    :wide_leap => interval.abs() >= 5
    else => true
  }
}

// The ornaments are asked by size, then by direction, and then in the order of the list.
fn model_winner(ornaments: [Ornament], interval: Int) -> Ornament? {
  sizes: List<List<Kind>> = [[:repeat, :step, :skip, :wide_leap], [:leap], [:anything]]
  for kinds in sizes {
    rivals =
      ornaments.filter(it => it.is_on and kinds.has(it.pattern.kind) and model_fits(it, interval))
    one_way = rivals.filter(it => not model_fits(it, -interval))
    if (one_way + rivals).first() is some(winner) { return winner }
  }

  none
}

fn model_decorate(design: Design, plain: ModelNote, interval: Int) -> List<ModelNote> {
  winner = model_winner(design.ornaments, interval) else return [plain]

  beats = winner.drawing.size + 1
  one_beat = ModelNote { ..plain, below: plain.below * beats }
  var notes: List<ModelNote> = [one_beat]
  for beat in 1..beats {
    if winner.drawing[beat - 1] is some(drawn) {
      steps = drawn - winner.pattern.kind.sample * beat / beats + interval.abs() * beat / beats
      notes.push(ModelNote {
        ..one_beat,
        pitch: plain.pitch + (if interval < 0 { -steps } else { steps }),
      })
    } else {
      notes[notes.size - 1].above += plain.above
    }
  }

  if notes.any(it => it.above * design.division < it.below) { [plain] } else { notes }
}

fn expect_model(design: Design) {
  var model = design.melody.map(pitch => ModelNote { pitch, above: 1, below: 1 })
  generations = design.generations()
  for generation in generations {
    expect generation.notes.map(it => it.pitch) == model.map(it => it.pitch)
    for at, note in generation.notes {
      // Each generation may round a note's ends to the nearest tick.
      exact = model[at].above * slow_note_ticks / model[at].below
      expect (exact - note.length()).abs() <= generations.size
    }

    model = List
      .filled_by(model.size, at => at)
      .flat_map(
        at => model_decorate(
          design,
          model[at],
          model[(at + 1) % model.size].pitch - model[at].pitch,
        )
      )
  }

  expect model.size == generations[generations.size - 1].notes.size
}

test "the generations are those of a slow model" (design: Design) { expect_model(design) }

fn rule(kind: Kind, direction: Direction, drawing: Drawing) -> Ornament {
  Ornament { name: "", pattern: Pattern { kind, direction }, drawing }
}

// Twelve rounds of quarters, sixths and fifths leave a note of just 3/128, which has room for
// three.
test "an ornament that only just fits is used, however its note was arrived at" {
  expect_model(Design {
    melody: [-4, 6, -4, 6, -4, 6],
    ornaments: [
      rule(:anything, :up, [none, none, 0]),
      rule(:step, :up, [-3, none, none, none, none]),
      rule(:repeat, :either, [none, none, none, none, -1]),
      rule(:step, :down, [none, none, none, none, 6]),
      rule(:leap, :down, [none, none, none, 3]),
      rule(:skip, :down, [2, -1]),
    ],
    division: 128,
  })
}

// A note's length as an exact fraction of a slow note, in its lowest terms, and in ticks.
data Length { above: Int, below: Int, ticks: Int }

// The notes that an ornament makes if it strikes at `from` and `to`, which may be the same beat.
fn Length.divide(self, beats: Int, from: Int, to: Int) -> List<Length> {
  var drawing = List<Height?>()
  for beat in 1..beats {
    drawing.push(if beat == from or beat == to { 0 } else { none })
  }

  plain = Note { pitch: 0, start: 0, end: @ticks }
  notes = spell_out(plain, 0, [rule(:anything, :either, drawing)], 0)
  shares = [from, to - from, beats - to].filter(it => it > 0)
  List.filled_by(shares.size, at => {
    (above, below) = (@above * shares[at], @below * beats)
    common = above.gcd(below)
    Length { above: above / common, below: below / common, ticks: notes[at].length() }
  })
}

// This visits every length that any design can reach. An ornament of more than three notes makes no
// others, since joining those on either side of a note only leaves more room.
test "counting in ticks never changes whether a note is too short" {
  set_time_limit(120s)
  var seen = Set<Length>()
  var waiting: List<Length> = [Length { above: 1, below: 1, ticks: slow_note_ticks }]
  while waiting.pop() is some(whole) {
    for beats in 2..=most_beats {
      for from in 1..beats {
        for to in from..beats {
          parts = whole.divide(beats, from, to)
          for part in parts { expect_same_verdicts(part) }
          if parts.any(part => divisions.all(it => part.above * it < part.below)) { continue }
          for part in parts {
            if seen.add(part) { waiting.push(part) }
          }
        }
      }
    }
  }

  expect seen.size > 1000
}

fn expect_same_verdicts(length: Length) {
  expect divisions.filter(it => length.ticks >= slow_note_ticks / it)
    == divisions.filter(it => length.above * it >= length.below)
}

test "every choice of shortest note is a whole number of ticks" {
  expect divisions.all(division => slow_note_ticks % division == 0)
}

test "the first generation of Little Star" {
  expect little_star.generations()[1].notes.map(it => it.pitch)
    == [0, 1, 0, -1, 0, 0, 1, 2, 3, 4, 3, 2, 3, 2, 6, 4, 5, 4, 3, 4, 3, 2, 1]
}

test "a design reads back from JSON" (design: Design) {
  expect json.try_decode<Design>(json.encode(design)) == design
}

// A step is the position of an ornament to delete. If there's none there, one is added.
test "however ornaments come and go, a new one has its own name and color, and wins an interval" (
  start: Design,
  steps: List<u8>,
) {
  var design = copy start
  for step in steps {
    at = Int(step % 16)
    if at < design.ornaments.size {
      _ = design.ornaments.remove(at)
    } else if design.ornaments.size < 8 {
      others = copy design.ornaments
      design.add_ornament()
      added = design.ornaments[others.size]
      expect others.all(it => it.name != added.name and it.tint != added.tint)
      expect List.filled_by(21, n => n - 10).any(it => choose(design.ornaments, it) == others.size)
    }
  }
}
