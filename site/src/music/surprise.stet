// Makes up a snowflake.
import random { Rng }
import ./design { Design, Pitch }
import ./ornament { Height, Ornament, Tint }
import ./pattern { Kind, Pattern }
import ./scale { Scale }

const kinds: List<Kind> = [:repeat, :step, :leap, :anything]
const names: List<Text> = ["Flurry", "Rime", "Drift", "Icicle", "Sleet", "Glint", "Eddy", "Feather"]

pub fn surprise(seed: Int) -> Design {
  var rng = random.new(seed)
  tints = rng.sample(Tint.all, kinds.size)
  titles = rng.sample(names, kinds.size)
  Design {
    melody: melody(edit rng),
    ornaments: List.filled_by(kinds.size, at => Ornament {
      name: titles[at],
      tint: tints[at],
      pattern: Pattern { kind: kinds[at] },
      drawing: drawing(edit rng, kinds[at]),
    }),
    scale: Scale.all[rng.below(Scale.all.size)],
    division: 96,
    slow_note: 48 + rng.below(16),
  }
}

// The second half undoes the first half's moves in the same order, so opposite arms match.
fn melody(edit rng: Rng) -> List<Pitch> {
  (first, second, third) = (rng.below(5), rng.below(3) - 2, rng.below(4))
  [0, first, first + second, first + second + third, second + third, third]
}

// It wanders a little to either side of the straight way to the next note.
fn drawing(edit rng: Rng, kind: Kind) -> List<Height?> {
  beats = 3 + rng.below(2)
  var heights = List<Height?>()
  for beat in 1..beats {
    heights.push(kind.sample * beat / beats + [-2, -1, 1, 2][rng.below(4)])
  }

  heights
}

test "a surprise always grows at least three times" (seed: Int) {
  expect surprise(seed).generations().size > 3
}
