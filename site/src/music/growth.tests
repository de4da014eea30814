import ./examples { ornament_for }

// Each note lasts 48 ticks.
fn line_of(pitches: [Int]) -> List<Note> {
  List.filled_by(pitches.size, at => Note { pitch: pitches[at], start: at * 48, end: at * 48 + 48 })
}

// Each generation, with its notes written as pitch@start.
fn grown(pitches: [Int], ornaments: [Ornament], shortest: Int) -> List<Text> {
  grow(line_of(pitches), ornaments, shortest, is_swung: false)
    .map(line => line.notes.map(it => "{it.pitch}@{it.start}").join(" "))
}

test "a turn decorates a repeated note, and a run the leaps, including the one back to the start" {
  expect grown([0, 0, 4], [ornament_for(:repeat, [1, 0, -1]), ornament_for(:leap, [1, 2, 3])], 1)
    == ["0@0 0@48 4@96", "0@0 1@12 0@24 -1@36 0@48 1@60 2@72 3@84 4@96 3@108 2@120 1@132"]
}

test "decorations grow decorations, down to the shortest note and no further" {
  ornaments = [ornament_for(:repeat, [1]), ornament_for(:step, [0])]
  expect grown([5], ornaments, 12) == ["5@0", "5@0 6@24", "5@0 5@12 6@24 6@36"]
  expect grown([5], ornaments, 13) == ["5@0", "5@0 6@24"]
  expect grown([5], ornaments, 25) == ["5@0"]
}

test "a held beat makes a longer note, which goes on growing after the short one has stopped" {
  expect grown([0], [ornament_for(:anything, [none, none, 2])], 9)
    == ["0@0", "0@0 1@36", "0@0 1@27 1@36"]
}

test "a less specific ornament doesn't stand in for a winner that's too fine" {
  expect grown([0], [ornament_for(:anything, [2]), ornament_for(:repeat, [1, 0, -1])], 24)
    == ["0@0"]
}

test "an ornament that only holds keeps its intervals plain" {
  expect grown([0], [ornament_for(:anything, [2]), ornament_for(:repeat, [none])], 1) == ["0@0"]
}

test "a span that doesn't divide evenly is still filled" {
  (is_swung, second) = each((false, 13), (true, 14))
  notes = decorate(
    Note { pitch: 0, start: 10, end: 21 },
    0,
    [ornament_for(:repeat, [1, 2])],
    1,
    1,
    is_swung,
  )
  expect notes.map(it => (it.start, it.end)) == [(10, second), (second, 17), (17, 21)]
}
