import json
import ./examples {
  busy, late_lilt, late_starter, lift_and_run, ornament_for, ranged, six_cs, six_long_cs, swung,
  turn_until, two_lifts,
}
import ./growth { spell_out }
import ./ornament { Drawing, Height, most_beats }
import ./note { notes_between }
import ./presets { Preset, little_star }
import ./range { Range }

// A slow model of the rules, which shares no code with them. It keeps time as exact fractions of a
// slow note, where the real thing counts ticks.
data ModelNote { pitch: Int, above: i128, below: i128 }

// The fractions of deep generations wouldn't fit in any other terms.
fn lowest_terms(above: i128, below: i128) -> (i128, i128) {
  var common = above, rest = below
  while rest != 0 { (common, rest) = (rest, common % rest) }
  (above / common, below / common)
}

// Each beat starts with a share of 3. Swing then deals out each pair's time again.
fn model_shares(beats: Int, is_swung: Bool) -> List<Int> {
  var shares = List.filled(beats, 3)
  for (first, second) in [(0, 1), (2, 3), (4, 5)] {
    if not is_swung or second >= beats { break }
    pair = shares[first] + shares[second]
    shares[first] = pair * 2 / 3
    shares[second] = pair / 3
  }

  shares
}

fn model_fits(ornament: Ornament, interval: Int) -> Bool {
  if ornament.pattern.kind == :repeat { return interval == 0 }
  if ornament.pattern.direction == :up and interval <= 0 { return false }
  if ornament.pattern.direction == :down and interval >= 0 { return false }
  match ornament.pattern.kind {
    :step => interval.abs() == 1
    :skip => interval.abs() == 2
    :leap => interval.abs() >= 3
    :wide_leap => interval.abs() >= 5
    else => true
  }
}

// No generation comes anywhere near the hundredth, which stands for the end.
fn model_generations(ornament: Ornament) -> List<Int> {
  (first, last) = (ornament.range.value.first, ornament.range.value.last else 100)
  List.filled_by(last + 1 - first, at => first + at)
}

// The ornaments are asked by size, then by direction, and then in the order that they're given.
fn model_winner(ornaments: [Ornament], interval: Int) -> Ornament? {
  sizes: List<List<Kind>> = [[:repeat, :step, :skip, :wide_leap], [:leap], [:anything]]
  for kinds in sizes {
    rivals =
      ornaments.filter(it => it.is_on and kinds.has(it.pattern.kind) and model_fits(it, interval))
    one_way = rivals.filter(it => not model_fits(it, -interval))
    if (one_way + rivals).first() is some(winner) { return winner }
  }

  none
}

fn model_decorate(design: Design, plain: ModelNote, interval: Int) -> List<ModelNote> {
  winner = model_winner(design.ornaments, interval) else return [plain]

  beats = winner.drawing.size + 1
  shares = model_shares(beats, design.feel.value.swing)
  var pitches: List<Int> = [plain.pitch], lengths: List<Int> = [shares[0]]
  for beat in 1..beats {
    if winner.drawing[beat - 1] is some(drawn) {
      steps = drawn - winner.pattern.kind.sample * beat / beats + interval.abs() * beat / beats
      pitches.push(plain.pitch + (if interval < 0 { -steps } else { steps }))
      lengths.push(shares[beat])
    } else {
      lengths[lengths.size - 1] += shares[beat]
    }
  }

  notes = List.filled_by(pitches.size, at => {
    (above, below) = lowest_terms(plain.above * lengths[at], plain.below * shares.sum())
    ModelNote { pitch: pitches[at], above, below }
  })

  if notes.any(it => it.above * design.division < it.below) { [plain] } else { notes }
}

// The design with just the ornaments that act in this generation, from the shortest range.
fn model_in(design: Design, number: Int) -> Design {
  acting = design.ornaments.filter(it => model_generations(it).has(number))
  Design { ..design, ornaments: acting.sorted_by(it => model_generations(it).size) }
}

// The model goes on until nine generations in a row have added nothing.
fn expect_model(design: Design) {
  var model = design.melody.map(pitch => ModelNote { pitch, above: 1, below: 1 })
  var kept: List<(Int, List<ModelNote>)> = [(0, model)], number = 0
  while number < kept[kept.size - 1].0 + 9 {
    number += 1
    rules = model_in(design, number)
    model = List
      .filled_by(model.size, at => at)
      .flat_map(
        at => model_decorate(rules, model[at], model[(at + 1) % model.size].pitch - model[at].pitch)
      )
    if model.size > kept[kept.size - 1].1.size { kept.push((number, model)) }
  }

  generations = design.generations()
  expect generations.map(it => it.number) == kept.map(it => it.0)
  for place, (_, line) in kept {
    expect generations[place].notes.map(it => it.pitch) == line.map(it => it.pitch)
    for at, note in generations[place].notes {
      // Each generation may round a note's ends to the nearest tick.
      exact = line[at].above * slow_note_ticks / line[at].below
      expect (exact - note.length()).abs() <= generations.size
    }
  }
}

test "the generations are those of a slow model" (design: Design) { expect_model(design) }

test "a busy design's generations are those of a slow model" (seed: Int, ranges: [Range; 4]) {
  for is_on in [false, true] { expect_model(swung(busy(seed, ranges, 64), is_on)) }
}

test "with no ranges, the generations are those of a slow model" (design: Design) {
  expect_model(Design { ..design, ornaments: design.ornaments.map(it => ranged(it, 1)) })
}

// Each generation's number and notes, with a bar between slow notes.
fn written(design: Design, sides: Int = corners) -> List<Text> {
  design.generations().map(generation => {
    bars = List.filled_by(sides, side => {
      notes = notes_between(generation.notes, side * slow_note_ticks, (side + 1) * slow_note_ticks)
      notes.map(it => design.scale.note_name(it.pitch)).join(" ")
    })

    "{generation.number}: {bars.join(" | ")}"
  })
}

// The same, for a design whose slow notes all grow alike.
fn each_slow_note(design: Design) -> List<Text> {
  for at, line in written(design) {
    bar = written(design, sides: 1)[at]
    expect line == bar + " |{bar.cut(':').1 else ""}".repeat(5)
  }

  written(design, sides: 1)
}

test "a Lilt that starts in generation 3 leaves the harp alone" (drawing: Drawing) {
  var design = late_lilt()
  expect design.generations().map(it => it.notes.size) == [6, 22, 46, 119, 358, 404]
  fourth = notes_between(design.generations()[1].notes, 3 * slow_note_ticks, 4 * slow_note_ticks)
  expect fourth.map(it => design.scale.note_name(it.pitch)) == ["G4", "C5"]
  expect design.ornaments[3].name == "Flick" and fourth.all(it => it.ornament == 3)

  var without = copy little_star
  without.ornaments[2].is_on = false
  design.ornaments[2].drawing = drawing
  expect design.generations()[..3] == without.generations()[..3]
}

test "the generations before an ornament's first are as they'd be if it were deleted" (
  design: Design,
) {
  for index, ornament in design.ornaments {
    var without = copy design
    _ = without.ornaments.remove(index)
    early = design.generations().count(it => it.number < ornament.range.value.first)
    expect without.generations().count(it => it.number < ornament.range.value.first) == early
    expect written(without)[..early] == written(design)[..early]
  }
}

test "an ornament for one generation takes over just there" {
  dip = ranged(ornament_for(:anything, [-1], name: "Dip"), 2, last: 2)
  expect each_slow_note(six_cs(8, [ornament_for(:anything, [3], name: "Broad"), dip]))
    == ["0: C4", "1: C4 E4", "2: C4 B3 E4 F4", "3: C4 A3 B3 E4 E4 G4 F4 C4"]
}

test "generations that add no note are left out, and the later ones keep their numbers" {
  expect each_slow_note(late_starter) == ["0: C4", "3: C4 E4", "4: C4 F4 E4 B3"]
}

test "a note can stay plain, and be decorated later" {
  expect written(lift_and_run)[1..]
    == ["1: C4 E4 | D4 | G4 | G4 | G4 | C4", "2: C4 E4 | D4 E4 | G4 | G4 | G4 E4 | C4"]
}

test "a winner with no room keeps others out, but only in its own generations" {
  expect each_slow_note(turn_until(none)) == ["0: C4"]
  expect each_slow_note(turn_until(1)) == ["0: C4", "2: C4 E4"]
  expect each_slow_note(turn_until(8)) == ["0: C4", "9: C4 E4"]
}

// The notes of each slow note in a generation, with the milliseconds into it at which they start.
fn timed(design: Design, number: Int) -> Text {
  notes = design.generations()[number].notes.map(note => {
    share = F64(note.start % slow_note_ticks) / F64(slow_note_ticks)
    milliseconds = share * design.slow_note_seconds() * 1000.0
    "{design.scale.note_name(note.pitch)}@{milliseconds.to_fixed(0)}"
  })

  bars = notes.chunks(notes.size / corners).map(it => it.join(" "))
  expect bars == List.filled(corners, bars[0])
  bars[0]
}

test "Swing gives the first of two beats two thirds of their time" {
  design = six_long_cs(ranged(ornament_for(:anything, [3], name: "Lift"), 1, last: 1))
  expect timed(design, 1) == "C4@0 E4@2700"
  expect timed(swung(design), 1) == "C4@0 E4@3600"
}

test "a figure on a swung note swings within that note" {
  expect timed(swung(two_lifts), 1) == "C4@0 E4@3600"
  expect timed(swung(two_lifts), 2) == "C4@0 F4@2400 E4@3600 B3@4800"
}

fn swung_figure(drawing: Drawing) -> Text {
  timed(swung(six_long_cs(ranged(ornament_for(:repeat, drawing), 1, last: 1))), 1)
}

test "swung beats go in pairs, and a last one with no partner keeps its length" {
  expect swung_figure([1, -1]) == "C4@0 D4@2400 B3@3600"
  expect swung_figure([1, 0, -1]) == "C4@0 D4@1800 C4@2700 B3@4500"
  expect swung_figure([1, 2, 1, -1]) == "C4@0 D4@1440 E4@2160 D4@3600 B3@4320"
  expect swung_figure([1, 2, 3, 2, 1]) == "C4@0 D4@1200 E4@1800 F4@3000 E4@3600 D4@4800"
}

test "with Swing on, a held beat still belongs to the note before it" {
  expect swung_figure([none, 2, 1]) == "C4@0 E4@2700 D4@4500"
  expect swung_figure([1, none, -1]) == "C4@0 D4@1800 B3@4500"
}

test "Aurora without its Trill has the same pitches when it swings" {
  var even = copy Preset.aurora.design
  even.ornaments[3].is_on = false
  generations = swung(even).generations()
  expect generations.map(it => it.notes.size) == [6, 18, 54, 108]
  expect written(swung(even)) == written(even) and written(even, sides: 1)[1] == "1: C4 G4 B4"
  expect generations[1].notes[..3].map(it => it.start)
    == [0, slow_note_ticks * 4 / 9, slow_note_ticks * 2 / 3]
}

test "the shortest note goes by swung lengths" {
  // The short note of a pair would be a third of a slow note.
  lift = ornament_for(:anything, [3], name: "Lift")
  expect each_slow_note(six_cs(2, [lift])) == ["0: C4", "1: C4 E4"]
  expect each_slow_note(swung(six_cs(2, [lift]))) == ["0: C4"]

  // Only the long note has room to be divided again, and then only its own long note.
  expect swung(six_cs(8, [lift])).generations().map(it => it.notes.size) == [6, 12, 18, 24]

  // The first of four beats is a quarter when it's even, and a third when it swings.
  early = ranged(ornament_for(:repeat, [1, none, none]), 1, last: 1)
  expect each_slow_note(six_cs(3, [early])) == ["0: C4"]
  expect each_slow_note(swung(six_cs(3, [early]))) == ["0: C4", "1: C4 D4"]
}

// It takes only a ninth from the longest note each time.
test "the deepest swung snowflake is that of the slow model" {
  deep = swung(six_cs(128, [ornament_for(:anything, [none, none, none, none, 1])]))
  expect deep.generations().size == 24
  expect_model(deep)
}

// Twelve rounds of quarters, sixths and fifths leave a note of just 3/128, which has room for
// three.
test "an ornament that only just fits is used, however its note was arrived at" {
  expect_model(Design {
    melody: [-4, 6, -4, 6, -4, 6],
    ornaments: [
      ornament_for(:anything, [none, none, 0], going: :up),
      ornament_for(:step, [-3, none, none, none, none], going: :up),
      ornament_for(:repeat, [none, none, none, none, -1]),
      ornament_for(:step, [none, none, none, none, 6], going: :down),
      ornament_for(:leap, [none, none, none, 3], going: :down),
      ornament_for(:skip, [2, -1], going: :down),
    ],
    division: 128,
  })
}

// A note's length as an exact fraction of a slow note, in its lowest terms, and in ticks.
data Length { above: i128, below: i128, ticks: Int }

// The notes that an ornament makes if it strikes at `from` and `to`, which may be the same beat.
fn Length.divide(self, beats: Int, from: Int, to: Int, is_swung: Bool) -> List<Length> {
  var drawing = List<Height?>()
  for beat in 1..beats {
    drawing.push(if beat == from or beat == to { 0 } else { none })
  }

  plain = Note { pitch: 0, start: 0, end: @ticks }
  notes = spell_out(plain, 0, ornament_for(:anything, drawing), 0, is_swung)
  dealt = model_shares(beats, is_swung)
  shares = [dealt[..from].sum(), dealt[from..to].sum(), dealt[to..].sum()].filter(it => it > 0)
  List.filled_by(shares.size, at => {
    (above, below) = lowest_terms(@above * shares[at], @below * dealt.sum())
    Length { above, below, ticks: notes[at].length() }
  })
}

// This visits every length that any design can reach. An ornament of more than three notes makes no
// others, since joining those on either side of a note only leaves more room.
test "counting in ticks never changes whether a note is too short" {
  set_time_limit(5m)
  is_swung = each(false, true)
  var seen = Set<Length>()
  var waiting: List<Length> = [Length { above: 1, below: 1, ticks: slow_note_ticks }]
  while waiting.pop() is some(whole) {
    for beats in 2..=most_beats {
      for from in 1..beats {
        for to in from..beats {
          parts = whole.divide(beats, from, to, is_swung)
          for part in parts { expect_same_verdicts(part) }
          if parts.any(part => divisions.all(it => part.above * it < part.below)) { continue }
          for part in parts {
            if seen.add(part) { waiting.push(part) }
          }
        }
      }
    }
  }

  expect seen.size > 1000
}

fn expect_same_verdicts(length: Length) {
  for division in divisions {
    expect (length.ticks >= slow_note_ticks / division) == (length.above * division >= length.below)
  }
}

test "every choice of shortest note is a whole number of ticks" {
  expect divisions.all(division => slow_note_ticks % division == 0)
}

test "the first generation of Little Star" {
  expect little_star.generations()[1].notes.map(it => it.pitch)
    == [0, 1, 0, -1, 0, 0, 1, 2, 3, 4, 3, 2, 3, 2, 6, 4, 5, 4, 3, 4, 3, 2, 1]
}

test "a design reads back from JSON" (design: Design) {
  expect json.try_decode<Design>(json.encode(design)) == design
}

// A step is the position of an ornament to delete. If there's none there, one is added.
test "however ornaments come and go, a new one has its own name and color, and wins an interval" (
  start: Design,
  steps: List<u8>,
) {
  var design = copy start
  for step in steps {
    at = Int(step % 16)
    if at < design.ornaments.size {
      _ = design.ornaments.remove(at)
    } else if design.ornaments.size < 8 {
      others = copy design.ornaments
      design.add_ornament()
      added = design.ornaments[others.size]
      expect others.all(it => it.name != added.name and it.tint != added.tint)
      expect added.range.value.first == 1 and added.range.value.last is none
      for generation in 1..=10 {
        intervals = List.filled_by(21, n => n - 10)
        expect intervals.any(it => choose(design.ornaments, it, generation) == others.size)
      }
    }
  }
}
