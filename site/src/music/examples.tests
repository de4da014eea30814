// Helps a test to write a design, and to read what grows from it.
import format { Flat }
import ./design { Design, Division }
import ./ornament { Drawing, Ornament, Tint }
import ./pattern { Direction, Kind, Pattern }
import ./presets { little_star }
import ./range { Bound, Range }
import ./surprise { surprise }

pub fn ranged(ornament: Ornament, first: Bound, last: Bound? = none) -> Ornament {
  Ornament { ..ornament, range: Flat(Range { first, last }) }
}

pub fn ornament_for(
  kind: Kind,
  drawing: Drawing = [1, 2, 3],
  going: Direction = :either,
  name: Str = "",
  tint: Tint = :ice,
) -> Ornament {
  Ornament { name, pattern: Pattern { kind, direction: going }, drawing, tint }
}

pub fn six_cs(division: Division, ornaments: List<Ornament>) -> Design {
  Design { melody: [0, 0, 0, 0, 0, 0], ornaments, scale: :major, division }
}

// A generated design often grows little. This one has a catch-all and three rivals, all switched
// on.
pub fn busy(seed: Int, ranges: [Range; 4], division: Division) -> Design {
  var design = Design { ..surprise(seed), division }
  for at, range in ranges { design.ornaments[at].range = Flat(range) }
  design
}

// Little Star, with its first ornament renamed.
pub fn star_named(name: Str) -> Design {
  var design = copy little_star
  design.ornaments[0].name = name
  design
}

pub fn late_lilt() -> Design {
  var design = copy little_star
  design.ornaments[2] = ranged(design.ornaments[2], 3)
  design
}

// It has generations 0, 3 and 4.
pub const late_starter =
  six_cs(64, [ranged(ornament_for(:anything, [3], name: "Late"), 3, last: 4)])

// The first side is decorated in generation 1, and the second and fifth in generation 2.
pub const lift_and_run = Design {
  melody: [0, 1, 4, 4, 4, 0],
  ornaments: [
    ranged(ornament_for(:step, [2], name: "Lift", tint: :mint), 1, last: 1),
    ranged(ornament_for(:leap, [2], name: "Run", tint: :rose), 2),
  ],
  scale: :major,
  division: 4,
}

// Turn never has room, and keeps Flick out until it has had its last generation.
pub fn turn_until(last: Bound?) -> Design {
  six_cs(2, [
    ranged(ornament_for(:repeat, [1, 0, -1], name: "Turn"), 1, last: last),
    ornament_for(:anything, [3], name: "Flick"),
  ])
}

pub fn swung(design: Design, is_on: Bool = true) -> Design {
  var changed = copy design
  changed.set_swing(is_on)
  changed
}

// A slow note lasts 5.4 s, so that swung notes start at round times. Swing is off.
pub fn six_long_cs(only: Ornament) -> Design { Design { ..six_cs(64, [only]), slow_note: 54 } }

// Each slow note becomes C4 E4, and then C4 F4 E4 B3. Swing is off.
pub const two_lifts = six_long_cs(ranged(ornament_for(:anything, [3], name: "Lift"), 1, last: 2))
