// Which intervals an ornament is for. An interval is counted in steps of the scale, and is negative
// if the tune falls.
import json { Json }

// `sample` is the interval on which an ornament of this kind is drawn.
pub table Kind | label: Str        | sample: Int {
  anything     | "any interval"    | 2
  repeat       | "a repeated note" | 0
  step         | "a step"          | 1
  skip         | "a skip"          | 2
  leap         | "a leap"          | 4
  wide_leap    | "a wide leap"     | 5
}

pub table Direction | label: Str {
  either            | "up or down"
  up                | "up"
  down              | "down"
}

pub data Pattern is Json { kind: Kind, direction: Direction = :either }

// The intervals of up to seven steps. A wider one fits just the same patterns as those do.
pub const compared_intervals: List<Int> = [-7, -6, -5, -4, -3, -2, -1, 0, 1, 2, 3, 4, 5, 6, 7]

pub fn describe_interval(interval: Int) -> Text {
  if interval == 0 { return "Repeated note" }
  "{if interval > 0 { "Up" } else { "Down" }} {interval.abs().with_noun("step", "steps")}"
}

table has_size(kind: Kind, interval: Int) -> Bool {
  :anything  | _       => true
  :repeat    | 0       => true
  :step      | -1 or 1 => true
  :skip      | -2 or 2 => true
  :leap      | -2..=2  => false
  :leap      | _       => true
  :wide_leap | -4..=4  => false
  :wide_leap | _       => true
  _          | _       => false
}

// A repeated note goes nowhere, so its pattern has no direction, whatever was chosen earlier.
pub fn Pattern.heading(self) -> Direction {
  if @kind == :repeat { :either } else { @direction }
}

pub fn Pattern.fits(self, interval: Int) -> Bool {
  // These are the sizes that the page's help gives.
  spec is_right_size = match @kind {
    :anything => true
    :repeat => interval == 0
    :step => interval == 1 or interval == -1
    :skip => interval == 2 or interval == -2
    :leap => interval >= 3 or interval <= -3
    :wide_leap => interval >= 5 or interval <= -5
  }

  spec is_wrong_way =
    (@direction == :up and interval <= 0) or (@direction == :down and interval >= 0)
  claim result == (is_right_size and (@kind == :repeat or not is_wrong_way))

  has_size(@kind, interval) and match @heading() {
    :either => true
    :up => interval > 0
    :down => interval < 0
  }
}

// Whether it's more specific than a rival for the same interval. Size counts before direction.
pub spec fn Pattern.outranks(self, rival: Pattern) -> Bool {
  if @kind == rival.kind {
    @kind != :repeat and @direction != :either and rival.direction == :either
  } else {
    rival.kind == :anything or (rival.kind == :leap and @kind != :anything)
  }
}

table size_rank(kind: Kind) -> Int {
  :repeat or :step or :skip or :wide_leap => 0
  :leap                                   => 1
  :anything                               => 2
}

// The lower its rank, the more specific it is.
pub fn Pattern.rank(self) -> Int {
  2 * size_rank(@kind) + (if @heading() == :either { 1 } else { 0 })
}

// How many of the compared intervals it fits.
pub fn Pattern.breadth(self) -> Int {
  claim result == range_list(-7, 8).count(interval => @fits(interval))

  var count = 0
  for interval in compared_intervals {
    if @fits(interval) { count += 1 }
  }

  count
}

// The interval on which its ornament is drawn and tried out.
pub fn Pattern.sample(self) -> Int {
  claim @fits(result)

  if @heading() == :down { -@kind.sample } else { @kind.sample }
}

pub fn Pattern.describe(self) -> Text {
  if @heading() == :either { @kind.label } else { "{@kind.label} {@direction.label}" }
}

// The order agrees with the plain meaning of "more specific": a pattern that fits only some of what
// another fits outranks it, even if `extra`, which tells them apart, is huge.
pub proof fn special_case_outranks(special: Pattern, general: Pattern, extra: Int) {
  require every interval in -7..8 {
    if special.fits(interval) { general.fits(interval) }
  }

  require general.fits(extra) and not special.fits(extra)
  claim special.outranks(general) and not general.outranks(special)
}
