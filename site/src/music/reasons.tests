import ./design { Division }
import ./examples { busy, ornament_for, ranged, six_cs }
import ./range { Range }

fn uses_at(design: Design, division: Int, index: Int) -> Bool {
  notes = Design { ..design, division }.generations().flat_map(it => it.notes)
  notes.any(it => it.ornament == index)
}

// Whether it wins a note of the line that any of the first 40 generations is made from.
fn wins_a_note(design: Design, index: Int) -> Bool {
  generations = design.generations()
  for number in 1..=40 {
    line = generations.last_where(it => it.number < number)?.notes else panic("There's a melody.")
    for at in 0..line.size {
      if choose(design.ornaments, interval_after(line, at), number) == index { return true }
    }
  }

  false
}

fn expect_true_reasons(design: Design) {
  for index in 0..design.ornaments.size {
    reason = why_unused(design, design.generations(), index)
    enough = divisions.first_where(it => it >= design.division and uses_at(design, it, index))
    match reason {
      none => expect enough == design.division
      some(:needs_shorter(division)) => expect enough == division and division > design.division
      some(:no_room) => expect enough is none and wins_a_note(design, index)
      some(:only_holds | :switched_off) => expect enough is none
      else => expect enough is none and not wins_a_note(design, index)
    }
  }
}

test "the shortest note is blamed just when a shorter one would get the ornament used" (
  design: Design,
) {
  expect_true_reasons(design)
}

test "the reasons are true of a busy design" (seed: Int, ranges: [Range; 4], division: Division) {
  expect_true_reasons(busy(seed, ranges, division))
}

test "an ornament isn't said to be beaten if it wins in just one of its generations" {
  step = ornament_for(:step, [1])
  design = six_cs(8, [ranged(step, 1, last: 8), step])
  expect why_unused(design, design.generations(), 1) == some(:nothing_fits)
}
