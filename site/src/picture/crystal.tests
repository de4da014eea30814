import ../music/design { Design }
import ../music/examples { ornament_for, swung, two_lifts }
import ../music/presets { little_star }

fn arms() -> List<Sprout> {
  sprouts_of(little_star.generations()).filter(it => it.generation == 1)
}

test "each side sprouts the ornament that won it" {
  expect arms().map(it => little_star.ornaments[it.ornament].name)
    == ["Turn", "Run", "Turn", "Lilt", "Turn", "Run"]
}

test "the turn on the top side is middling, wide, middling and narrow from root to tip" {
  // The side is at y = -83.1, the arm is 226 long, and its half widths are 14.6, 24.2 and 5.0.
  expect arms()[0].outline()
    == "M-14.6 -83.1L-24.2 -139.6L-14.6 -196.1L-5.0 -252.6L0.0 -309.1"
      + "L5.0 -252.6L14.6 -196.1L24.2 -139.6L14.6 -83.1"
}

test "an ornament has the same shape whether the tune rises or falls" {
  design = Design { ..little_star, melody: [0, 4, 0, 4, 0, 4], division: 4 }
  sprouts = sprouts_of(design.generations())
  expect sprouts.size == 6 and sprouts[0].profile == sprouts[1].profile
}

test "in any snowflake, time runs from root to tip, and pitch sets the width" (design: Design) {
  generations = design.generations()
  for sprout in sprouts_of(generations) {
    line = generations.first_where(it => it.number == sprout.generation)?.notes
      else panic("It has no line.")
    first = sprout.notes[0]
    next = line.first_where(it => it.start == sprout.end()) else line[0]
    for at, note in sprout.notes {
      share = F64(note.start - first.start) / F64(sprout.end() - first.start)
      expect sprout.profile[at].x.is_near(share, 0.0001)

      // A crystal is wider where its ornament has gone the way that the tune is going.
      is_ahead = if next.pitch < first.pitch {
        note.pitch < first.pitch
      } else {
        note.pitch > first.pitch
      }

      expect (sprout.profile[at].y > sprout.profile[0].y) == is_ahead
    }
  }
}

test "in any snowflake, a branch stands on the edges of the note that it decorates" (
  design: Design,
) {
  sprouts = sprouts_of(design.generations())
  for branch in sprouts.filter(it => it.depth > 1) {
    stem = sprouts.first_where(
      it => it.depth == branch.depth - 1 and it.start() <= branch.start() < it.end()
    ) else panic("It has no stem.")
    expect stem.generation < branch.generation
    expect stem.notes.any(it => it.start == branch.start() and it.end == branch.end())

    // That's where the stem's sparks are, halfway through the note.
    sparks = stem.sparks((branch.start() + branch.end()) / 2)
    expect sparks.size == branch.buds.size
    for at, bud in branch.buds { expect (bud.root - sparks[at]).length() < 0.01 }
  }
}

test "a note that's decorated later sprouts the crystal that it would have earlier" {
  // The first three sides grow on time, and the rest start three generations late.
  prompt = little_star.generations()
  middle = 3 * slow_note_ticks
  staggered = List.filled_by(prompt.size + 3, number => Generation {
    number,
    notes: notes_between(prompt[min(number, prompt.size - 1)].notes, 0, middle)
      + notes_between(prompt[max(number - 3, 0)].notes, middle, 2 * middle),
  })

  expect sprouts_of(staggered) == sprouts_of(prompt).map(it => Sprout {
    ..it,
    generation: it.generation + (if it.start() < middle { 0 } else { 3 }),
  })
}

test "a picture that stops at some depth has all the crystals down to there" (design: Design) {
  generations = design.generations()
  expect sprouts_of(generations, deepest: 2) == sprouts_of(generations).filter(it => it.depth <= 2)
}

test "each generation has twice the mirror images of the last" {
  expect sprouts_of(little_star.generations()).all(it => it.buds.size == 2.pow(it.generation - 1))
}

test "any snowflake fits its frame, and has few enough crystals to draw" (design: Design) {
  sprouts = sprouts_of(design.generations())
  for sprout in sprouts {
    for bud in sprout.buds {
      points = [-1.0, 1.0].flat_map(flank => sprout.profile.map(it => bud.place(it, flank)))
      expect points.all(it => max(it.x.abs(), it.y.abs()) < frame_side / 2.0)
    }
  }

  expect sprouts.sum(it => it.buds.size) < 10_000
}

test "sparks climb both flanks of a crystal while its notes play" {
  expect path_through(arms()[0].sparks(slow_note_ticks / 8)) == "M-19.4 -111.4L19.4 -111.4"
  expect arms()[0].sparks(slow_note_ticks).is_empty()
}

test "swung sparks reach a crystal's widest point as its second note starts" {
  arm = sprouts_of(swung(two_lifts).generations())[0]
  expect path_through(arm.sparks(slow_note_ticks * 2 / 3)) == "M-24.2 -233.8L24.2 -233.8"
}

test "a spark sets out from a branch's slanted foot without a jump" {
  halving = ornament_for(:repeat, [0])
  design = Design { melody: [0, 0, 0, 0, 0, 0], ornaments: [halving], division: 8 }
  branch = sprouts_of(design.generations())[1]
  expect branch.generation == 2
  expect path_through(branch.sparks(1)) == path_through(branch.sparks(0))
}
