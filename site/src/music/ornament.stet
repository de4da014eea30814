// An ornament, and the choice of one for an interval.
import format { Flat }
import json { Json }
import ./pattern { Pattern }
import ./range { Range }

pub const lowest_height = -3
pub const highest_height = 6
pub const fewest_beats = 2
pub const most_beats = 6

// This is for a name that's typed or comes in a link. One that's already stored may be longer.
pub const longest_name = 20

// How many steps a drawn note is from the first note, in the direction that the tune is going.
pub type Height = Int where lowest_height <= it <= highest_height

// What happens on each beat after the first, which belongs to the note that's being decorated. A
// beat that's none holds the note before it.
pub type Drawing = List<Height?> where fewest_beats - 1 <= it.size <= most_beats - 1

pub table Tint | color: Literal {
  ice          | "#7dd3fc"
  violet       | "#c4b5fd"
  mint         | "#6ee7c8"
  rose         | "#f9a8d4"
  peach        | "#fdba8c"
  lime         | "#c5ee7d"
  cobalt       | "#86a5ff"
  coral        | "#fb8a94"
}

pub data Ornament is Json {
  name: Text,
  pattern: Pattern,
  drawing: Drawing,
  tint: Tint = :ice,
  is_on: Bool = true,
  // It's flat so that the default isn't written at all. If old snowflakes grew as they were written
  // again, a browser whose storage is full would have no room even to delete one.
  range: Flat<Range> = Flat(Range {}),
}

pub fn Ornament.title(self) -> Text {
  if @name.is_blank() { "Unnamed" } else { @name }
}

pub fn Ornament.beats(self) -> Int { @drawing.size + 1 }

// Outside its range, it's as if it were switched off.
pub fn Ornament.acts_in(self, generation: Int) -> Bool { @is_on and @range.value.has(generation) }

pub fn Ornament.matches(self, interval: Int, generation: Int) -> Bool {
  @acts_in(generation) and @pattern.fits(interval)
}

// Whether it's more specific than a rival. Its range counts only if its pattern doesn't decide.
pub spec fn Ornament.outranks(self, rival: Ornament) -> Bool {
  @pattern.outranks(rival.pattern)
    or (not rival.pattern.outranks(@pattern) and @range.value.outranks(rival.range.value))
}

fn Ornament.rank(self) -> (Int, Int) { (@pattern.rank(), @range.value.rank()) }

// How many steps above the first note the ornament is on a beat, or none if it holds there. The
// drawing is stretched to reach across the interval, and turned upside down if that falls.
pub fn Ornament.steps_at(self, beat: Int, interval: Int) -> Int? {
  require 0 <= beat < @beats()
  claim if beat == 0 { result == 0 } else { (result is none) == (@drawing[beat - 1] is none) }

  // A drawn note moves by its share of the extra interval, to within less than a step. So on the
  // interval that it was drawn for, it doesn't move at all.
  claim if beat > 0 and @drawing[beat - 1] is some(height) and result is some(steps) {
    moved = (if interval < 0 { -steps } else { steps }) - height
    extra = max(interval, -interval) - @pattern.kind.sample
    -@beats() < moved * @beats() - extra * beat < @beats()
  }

  if beat == 0 { return 0 }
  drawn = try @drawing[beat - 1]
  stretch = interval.abs() * beat / @beats() - @pattern.kind.sample * beat / @beats()
  if interval < 0 { -(drawn + stretch) } else { drawn + stretch }
}

// Whether the ornament at `index` is the most specific match, and the first of any that tie.
pub spec fn wins(ornaments: [Ornament], index: Int, interval: Int, generation: Int) -> Bool {
  0 <= index < ornaments.size
    and ornaments[index].matches(interval, generation)
    and every at, rival in ornaments {
      if rival.matches(interval, generation) {
        own = ornaments[index]
        own.outranks(rival) or (not rival.outranks(own) and index <= at)
      }
    }
}

// The position of the ornament that decorates this interval, to make this generation.
pub fn choose(ornaments: [Ornament], interval: Int, generation: Int) -> Int? {
  claim (result is none)
    == (every ornament in ornaments { not ornament.matches(interval, generation) })
  claim if result is some(index) { wins(ornaments, index, interval, generation) }

  // Nobody hears an ornament that they switched off, or one that's for other intervals or
  // generations.
  claim if result is some(index) {
    winner = ornaments[index]
    winner.is_on and winner.pattern.fits(interval) and winner.range.value.has(generation)
  }

  // One that's on and fits here is never passed over for nothing, or for a less specific one.
  claim every rival in ornaments {
    if rival.is_on and rival.pattern.fits(interval) and rival.range.value.has(generation) {
      result is some(index) and not rival.outranks(ornaments[index])
    }
  }

  // A catch-all, whichever way it goes and however short its range, gets only what no ornament of a
  // named size wants.
  claim if result is some(index) and ornaments[index].pattern.kind == :anything {
    every rival in ornaments {
      rival.pattern.kind == :anything or not rival.matches(interval, generation)
    }
  }

  var best: Int? = none
  for index, ornament in ornaments {
    if not ornament.matches(interval, generation) { continue }
    if best is some(leader) and ornaments[leader].rank() <= ornament.rank() { continue }
    best = index
  }

  best
}

// A rule that matches only some of what another does always beats it. The interval and the
// generation that tell them apart may be huge.
pub proof fn special_case_wins(
  ornaments: [Ornament],
  special: Int,
  general: Int,
  extra_interval: Int,
  extra_generation: Int,
) {
  require 0 <= special < ornaments.size and 0 <= general < ornaments.size
  require every interval in -7..8 {
    every generation in 1..10 {
      if ornaments[special].matches(interval, generation) {
        ornaments[general].matches(interval, generation)
      }
    }
  }

  require ornaments[general].matches(extra_interval, extra_generation)
  require not ornaments[special].matches(extra_interval, extra_generation)
  claim every interval: Int {
    every generation: Int {
      if ornaments[special].matches(interval, generation) {
        choose(ornaments, interval, generation) != general
      }
    }
  }
}

// From this generation on, each interval has the same winner in all of them.
pub fn steady_from(ornaments: [Ornament]) -> Int {
  ornaments.map(it => it.range.value.steady_from()).max() else 1
}
