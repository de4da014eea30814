// Decorating a line of notes, and then decorating the decorations.
import ./note { Note, are_at_least, fills, interval_after, keeps, notes_between, room_is_limited }
import ./ornament { Ornament, choose, steady_from, wins }
import ./swing { beat_start, time_before }

// The plain melody is generation 0.
pub data Generation { number: Int, notes: List<Note> }

// The pitch and the starting time of the note on one of an ornament's beats, unless that's held.
spec fn struck(
  plain: Note,
  interval: Int,
  ornament: Ornament,
  beat: Int,
  is_swung: Bool,
) -> [(Int, Int)] {
  beats = ornament.drawing.size + 1
  if not (0 <= beat < beats) { return [] }
  steps = ornament.steps_at(beat, interval) else return []
  [(plain.pitch + steps, plain.start + time_before(beat, beats, plain.end - plain.start, is_swung))]
}

// The pitches that an ornament's first few beats strike, which owe nothing to their timing.
spec fn tune(plain: Note, interval: Int, ornament: Ornament, beats: Int) -> [Int] {
  range_list(0, beats)
    .flat_map(
      beat => if 0 <= beat <= ornament.drawing.size
          and ornament.steps_at(beat, interval) is some(steps) {
        [plain.pitch + steps]
      } else {
        []
      }
    )
}

// The notes that an ornament puts in the place of `plain`, which is `interval` from the next note.
// `index` is the ornament's position in its list.
pub fn spell_out(
  plain: Note,
  interval: Int,
  chosen: Ornament,
  index: Int,
  is_swung: Bool,
) -> List<Note> {
  claim fills(result, plain.start, plain.end)
  claim result[0].pitch == plain.pitch
  claim every made in result { made.ornament == index }

  // The beats divide the span evenly or in swung pairs, and just those that aren't held start a
  // note.
  claim result.map(made => (made.pitch, made.start))
    == range_list(0, chosen.drawing.size + 1)
      .flat_map(it => struck(plain, interval, chosen, it, is_swung))

  // Swing adds no note to the figure, drops none and retunes none.
  claim result.map(made => made.pitch) == tune(plain, interval, chosen, chosen.drawing.size + 1)

  var notes = List<Note>(), pitch = plain.pitch, start = plain.start
  for beat in 1..chosen.beats() {
    // The notes so far, with the one that's still being held, are those of the beats so far.
    invariant notes.map(made => (made.pitch, made.start)) + [(pitch, start)]
      == range_list(0, beat).flat_map(it => struck(plain, interval, chosen, it, is_swung))
    invariant notes.map(made => made.pitch) + [pitch] == tune(plain, interval, chosen, beat)

    steps = chosen.steps_at(beat, interval) else continue
    end = plain.start + beat_start(beat, chosen.beats(), plain.length(), is_swung)
    notes.push(Note { pitch, start, end, ornament: index })
    pitch = plain.pitch + steps
    start = end
  }

  notes.push(Note { pitch, start, end: plain.end, ornament: index })
  notes
}

// What a note becomes in this generation. If the winning ornament would make a note that's too
// short, the note stays plain, and a less specific ornament doesn't get a turn.
pub fn decorate(
  plain: Note,
  interval: Int,
  ornaments: [Ornament],
  generation: Int,
  shortest: Int,
  is_swung: Bool,
) -> List<Note> {
  claim fills(result, plain.start, plain.end)
  claim result[0].pitch == plain.pitch
  claim if result.size == 1 { result[0] == plain } else { are_at_least(result, shortest) }
  claim result.size == 1 or every made in result {
    made.ornament is some(index) and wins(ornaments, index, interval, generation)
  }

  // The winner is always used if there's room for it, and in every other case the note stays plain.
  claim if choose(ornaments, interval, generation) is some(index) {
    figure = spell_out(plain, interval, ornaments[index], index, is_swung)
    is_used = figure.size > 1 and are_at_least(figure, shortest)
    if is_used { result == figure } else { result == [plain] }
  } else {
    result == [plain]
  }

  winner = choose(ornaments, interval, generation) else return [plain]
  notes = spell_out(plain, interval, ornaments[winner], winner, is_swung)
  if notes.size > 1 and notes.all(made => made.length() >= shortest) { notes } else { [plain] }
}

// Decorates a line to make the generation with this number.
pub fn next_generation(
  line: [Note],
  ornaments: [Ornament],
  number: Int,
  shortest: Int,
  is_swung: Bool,
) -> List<Note> {
  require line.size > 0
  spec start = line[0].start
  spec end = line[line.size - 1].end
  proved require fills(line, start, end) and are_at_least(line, shortest)
  claim result == range_list(0, line.size).flat_map(
    at => decorate(line[at], interval_after(line, at), ornaments, number, shortest, is_swung)
  )
  claim fills(result, start, end) and are_at_least(result, shortest)
  claim keeps(result, line)
  claim result.size > line.size or result == line

  // No note is made by an ornament that's outside its range.
  claim every made in result {
    line.has(made)
      or (made.ornament is some(index)
        and ornaments.get(index) is some(maker)
        and maker.acts_in(number))
  }

  var notes = List<Note>()
  for at, plain in line {
    invariant if at == 0 { notes.is_empty() } else { fills(notes, start, line[at - 1].end) }

    notes.append(decorate(plain, interval_after(line, at), ornaments, number, shortest, is_swung))
  }

  notes
}

// A generation depends only on the ornaments that act in it, and not on its number.
proof fn same_rules_same_line(
  line: [Note],
  ornaments: [Ornament],
  number: Int,
  others: [Ornament],
  other_number: Int,
  shortest: Int,
  is_swung: Bool,
) {
  require line.size > 0
    and fills(line, line[0].start, line[line.size - 1].end)
    and are_at_least(line, shortest)
  require others.size == ornaments.size
  require every at, ornament in ornaments {
    if ornament.acts_in(number) {
      others[at] == ornament and ornament.acts_in(other_number)
    } else {
      not others[at].acts_in(other_number)
    }
  }

  claim next_generation(line, ornaments, number, shortest, is_swung)
    == next_generation(line, others, other_number, shortest, is_swung)

  prove every at in 0..line.size {
    interval = interval_after(line, at)
    decorate(line[at], interval, ornaments, number, shortest, is_swung)
      == decorate(line[at], interval, others, other_number, shortest, is_swung)
  } by {
    spec interval = interval_after(line, at)
    prove choose(ornaments, interval, number) == choose(others, interval, other_number)
  }

  flat_map_same(
    range_list(0, line.size),
    at => decorate(line[at], interval_after(line, at), ornaments, number, shortest, is_swung),
    range_list(0, line.size),
    at => decorate(line[at], interval_after(line, at), others, other_number, shortest, is_swung),
  )
}

// The melody and each generation that grows from it, apart from those that add no note. There's no
// limit to their number: they end only when no later one could add a note.
pub fn grow(
  melody: [Note],
  ornaments: [Ornament],
  shortest: Int,
  is_swung: Bool,
) -> List<Generation> {
  require melody.size > 0 and shortest > 0
  spec start = melody[0].start
  spec end = melody[melody.size - 1].end
  proved require fills(melody, start, end) and are_at_least(melody, shortest)
  claim terminates
  claim result.size > 0 and result[0].number == 0 and result[0].notes == melody
  claim every generation in result { keeps(generation.notes, melody) }
  claim every generation in result { fills(generation.notes, start, end) }
  claim every generation in result { are_at_least(generation.notes, shortest) }
  claim every at in 1..result.size {
    (earlier, later) = (result[at - 1], result[at])
    later.number > earlier.number
      and later.notes == next_generation(earlier.notes, ornaments, later.number, shortest, is_swung)
  }

  // No generation only repeats the one before it, and none is left out that would add a note.
  claim every at in 1..result.size { result[at].notes.size > result[at - 1].notes.size }
  claim every at in 1..result.size {
    earlier = result[at - 1]
    every number in earlier.number + 1..result[at].number {
      next_generation(earlier.notes, ornaments, number, shortest, is_swung) == earlier.notes
    }
  }

  // No later generation has anything left to decorate, either while ranges start and stop or ever
  // after.
  claim if result.last() is some(finest) {
    every number in finest.number + 1..max(finest.number + 1, steady_from(ornaments)) + 1 {
      next_generation(finest.notes, ornaments, number, shortest, is_swung) == finest.notes
    }
  }

  claim if result.last() is some(finest) {
    every number: Int {
      if number > finest.number
          and next_generation(finest.notes, ornaments, number, shortest, is_swung) returns next {
        next == finest.notes
      }
    }
  }

  steady = steady_from(ornaments)
  var generations: List<Generation> = [Generation { number: 0, notes: melody }]
  var line: List<Note> = melody, number = 0
  loop {
    decreases end - start - line.size + max(steady - number, 0)

    invariant generations[generations.size - 1].notes == line
    invariant generations[generations.size - 1].number <= number
    invariant keeps(line, melody)
    invariant every skipped in generations[generations.size - 1].number + 1..number + 1 {
      next_generation(line, ornaments, skipped, shortest, is_swung) == line
    }

    number += 1
    next = next_generation(line, ornaments, number, shortest, is_swung)
    proof room_is_limited(next, start, end, shortest)
    if next.size > line.size {
      generations.push(Generation { number, notes: next })
      line = next
    } else if number >= steady {
      prove every later: Int {
        if later > number
            and next_generation(line, ornaments, later, shortest, is_swung) returns same {
          same == line
        }
      } by {
        if later > number {
          same_rules_same_line(line, ornaments, number, ornaments, later, shortest, is_swung)
        }
      }

      return generations
    }
  }
}

// Two lists of ornaments differ only in some that are switched off or start at `first` or later.
spec fn agree_before(ornaments: [Ornament], others: [Ornament], first: Int) -> Bool {
  others.size == ornaments.size and every at, own in ornaments {
    other = others[at]
    own == other
      or ((not own.is_on or own.range.value.first >= first)
        and (not other.is_on or other.range.value.first >= first))
  }
}

// The generations before an ornament's first are the same however it's changed, and if it's
// switched off. The two lists can swap places, so neither grows a generation that the other lacks.
pub proof fn earlier_are_untouched(
  melody: [Note],
  ornaments: [Ornament],
  others: [Ornament],
  shortest: Int,
  is_swung: Bool,
  first: Int,
  place: Size,
) {
  require melody.size > 0 and shortest > 0
  require fills(melody, melody[0].start, melody[melody.size - 1].end)
    and are_at_least(melody, shortest)
  require agree_before(ornaments, others, first)

  spec grown = grow(melody, ornaments, shortest, is_swung)
  spec regrown = grow(melody, others, shortest, is_swung)

  require place < grown.size and grown[place].number < first

  claim place < regrown.size and regrown[place] == grown[place]

  if place > 0 {
    earlier_are_untouched(melody, ornaments, others, shortest, is_swung, first, place - 1)
    spec line = grown[place - 1].notes

    // If the other list had stopped growing, it would have passed over this generation.
    spec tried = min(grown[place].number, max(grown[place - 1].number + 1, steady_from(others)))
    same_rules_same_line(line, ornaments, grown[place].number, others, tried, shortest, is_swung)
    same_rules_same_line(
      line,
      ornaments,
      regrown[place].number,
      others,
      regrown[place].number,
      shortest,
      is_swung,
    )
  }
}

// How many notes the ornament at `index` has decorated, in all generations.
pub fn times_used(generations: [Generation], index: Int) -> Int {
  var times = 0
  for at in 1..generations.size {
    times += generations[at - 1].notes.count(plain => {
      made = notes_between(generations[at].notes, plain.start, plain.end)
      made.size > 1 and made[0].ornament == index
    })
  }

  times
}
