import ../music/design { Design }
import ../music/presets { little_star }

fn arms() -> List<Sprout> {
  sprouts_of(little_star.generations()).filter(it => it.generation == 1)
}

test "each side sprouts the ornament that won it" {
  expect arms().map(it => little_star.ornaments[it.ornament].name)
    == ["Turn", "Run", "Turn", "Lilt", "Turn", "Run"]
}

test "the turn on the top side is middling, wide, middling and narrow from root to tip" {
  // The side is at y = -83.1, the arm is 226 long, and its half widths are 14.6, 24.2 and 5.0.
  expect arms()[0].outline()
    == "M-14.6 -83.1L-24.2 -139.6L-14.6 -196.1L-5.0 -252.6L0.0 -309.1"
      + "L5.0 -252.6L14.6 -196.1L24.2 -139.6L14.6 -83.1"
}

test "an ornament has the same shape whether the tune rises or falls" {
  design = Design { ..little_star, melody: [0, 4, 0, 4, 0, 4], division: 4 }
  sprouts = sprouts_of(design.generations())
  expect sprouts.size == 6 and sprouts[0].profile == sprouts[1].profile
}

test "each generation has twice the mirror images of the last" {
  expect sprouts_of(little_star.generations()).all(it => it.buds.size == 2.pow(it.generation - 1))
}

test "any snowflake fits its frame, and has few enough crystals to draw" (design: Design) {
  buds = sprouts_of(design.generations()).flat_map(it => it.buds)
  expect buds.all(bud => (bud.root + toward(bud.angle) * bud.length).length() < frame_radius)
  expect buds.size < 10_000
}

test "sparks climb both flanks of a crystal while its notes play" {
  expect path_through(arms()[0].sparks(slow_note_ticks / 8)) == "M-19.4 -111.4L19.4 -111.4"
  expect arms()[0].sparks(slow_note_ticks).is_empty()
}
