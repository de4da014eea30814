// Snowflakes to start from.
import ./design { Design }
import ./ornament { Drawing, Ornament, Tint }
import ./pattern { Direction, Kind, Pattern }

fn rule(
  name: Str,
  tint: Tint,
  kind: Kind,
  drawing: Drawing,
  going: Direction = :either,
) -> Ornament {
  Ornament { name, tint, drawing, pattern: Pattern { kind, direction: going } }
}

// The first six notes of "Twinkle, Twinkle, Little Star".
pub const little_star = Design {
  melody: [0, 0, 3, 3, 4, 4],
  ornaments: [
    rule("Turn", :cobalt, :repeat, [1, 0, -1]),
    rule("Run", :violet, :leap, [1, 2, 3]),
    rule("Lilt", :ice, :step, [-1, 2]),
    rule("Flick", :rose, :anything, [3]),
  ],
  division: 64,
  slow_note: 45,
}
