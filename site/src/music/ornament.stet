// An ornament, and the choice of one for an interval.
import json { Json }
import ./pattern { Pattern }

pub const lowest_height = -3
pub const highest_height = 6
pub const fewest_beats = 2
pub const most_beats = 6

// This is for a name that's typed or comes in a link. One that's already stored may be longer.
pub const longest_name = 20

// How many steps a drawn note is from the first note, in the direction that the tune is going.
pub type Height = Int where lowest_height <= it <= highest_height

// What happens on each beat after the first, which belongs to the note that's being decorated. A
// beat that's none holds the note before it.
pub type Drawing = List<Height?> where fewest_beats - 1 <= it.size <= most_beats - 1

pub table Tint | color: Literal {
  ice          | "#7dd3fc"
  violet       | "#c4b5fd"
  mint         | "#6ee7c8"
  rose         | "#f9a8d4"
  peach        | "#fdba8c"
  lime         | "#c5ee7d"
  cobalt       | "#86a5ff"
  coral        | "#fb8a94"
}

pub data Ornament is Json {
  name: Text,
  pattern: Pattern,
  drawing: Drawing,
  tint: Tint = :ice,
  is_on: Bool = true,
}

pub fn Ornament.title(self) -> Text {
  if @name.is_blank() { "Unnamed" } else { @name }
}

pub fn Ornament.beats(self) -> Int { @drawing.size + 1 }

pub fn Ornament.matches(self, interval: Int) -> Bool { @is_on and @pattern.fits(interval) }

// How many steps above the first note the ornament is on a beat, or none if it holds there. The
// drawing is stretched to reach across the interval, and turned upside down if that falls.
pub fn Ornament.steps_at(self, beat: Int, interval: Int) -> Int? {
  require 0 <= beat < @beats()
  claim if beat == 0 { result == 0 } else { (result is none) == (@drawing[beat - 1] is none) }

  // A drawn note moves by its share of the extra interval, to within less than a step. So on the
  // interval that it was drawn for, it doesn't move at all.
  claim if beat > 0 and @drawing[beat - 1] is some(height) and result is some(steps) {
    moved = (if interval < 0 { -steps } else { steps }) - height
    extra = max(interval, -interval) - @pattern.kind.sample
    -@beats() < moved * @beats() - extra * beat < @beats()
  }

  if beat == 0 { return 0 }
  drawn = try @drawing[beat - 1]
  stretch = interval.abs() * beat / @beats() - @pattern.kind.sample * beat / @beats()
  if interval < 0 { -(drawn + stretch) } else { drawn + stretch }
}

// Whether the ornament at `index` is the most specific match, and the first of any that tie.
pub spec fn wins(ornaments: [Ornament], index: Int, interval: Int) -> Bool {
  0 <= index < ornaments.size
    and ornaments[index].matches(interval)
    and every at, rival in ornaments {
      if rival.matches(interval) {
        own = ornaments[index].pattern
        own.outranks(rival.pattern) or (not rival.pattern.outranks(own) and index <= at)
      }
    }
}

// The position of the ornament that decorates this interval.
pub fn choose(ornaments: [Ornament], interval: Int) -> Int? {
  claim (result is none) == (every ornament in ornaments { not ornament.matches(interval) })
  claim if result is some(index) { wins(ornaments, index, interval) }

  // Nobody hears an ornament that they switched off, or one that's for other intervals.
  claim if result is some(index) {
    ornaments[index].is_on and ornaments[index].pattern.fits(interval)
  }

  // One that's on and fits is never passed over for nothing, or for a less specific one.
  claim every rival in ornaments {
    if rival.is_on and rival.pattern.fits(interval) {
      result is some(index) and not rival.pattern.outranks(ornaments[index].pattern)
    }
  }

  // A catch-all, whichever way it goes, gets only what no ornament of a named size wants.
  claim if result is some(index) and ornaments[index].pattern.kind == :anything {
    every rival in ornaments {
      rival.pattern.kind == :anything or not rival.matches(interval)
    }
  }

  var best: Int? = none
  for index, ornament in ornaments {
    if not ornament.matches(interval) { continue }
    if best is some(leader) and ornaments[leader].pattern.rank() <= ornament.pattern.rank() {
      continue
    }

    best = index
  }

  best
}
