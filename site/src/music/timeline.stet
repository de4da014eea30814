// A position in a performance is counted in slow notes from its start, and goes on rising from lap
// to lap. The first lap is the growing one, in which a generation joins at each corner.
import ./design { corners }
import ./note { slow_note_ticks }

pub const lap = F64(corners)

// `place` is how many generations come before this one. Any that are left at the last corner join
// together.
pub fn has_joined(place: Int, position: F64) -> Bool { position >= F64(min(place, corners - 1)) }

pub fn tick_at(position: F64) -> Int {
  (position.floor_mod(lap) * F64(slow_note_ticks)).to_int_clamped(0, corners * slow_note_ticks - 1)
}

expect has_joined(0, 0.0) and not has_joined(2, 1.9) and has_joined(2, 2.0) and has_joined(9, 5.0)
expect tick_at(13.5) == slow_note_ticks * 3 / 2
