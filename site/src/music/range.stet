// The generations in which an ornament acts.
import json { Json }

pub const latest_bound = 8

// No range starts or stops from here on, so all these generations have the same winners.
pub const steady_generation = latest_bound + 1

pub type Bound = Int where 1 <= it <= latest_bound

// If `last` is none, it runs to the end.
pub data Range { first: Bound = 1, last: Bound? = none } where first <= (last else latest_bound)

pub Range is Json { omits_defaults = true }

pub fn Range.has(self, generation: Int) -> Bool {
  claim result == (@first <= generation and if @last is some(last) { generation <= last })

  @first <= generation <= (@last else generation)
}

// Moving one end past the other takes the other along.
pub fn Range.starting_at(self, first: Bound) -> Range {
  claim result.first == first
  claim result.last == (if @last is some(last) and last < first { some(first) } else { @last })

  Range { first, last: @last.map(it => max(it, first)) }
}

pub fn Range.ending_at(self, last: Bound?) -> Range {
  claim result.last == last
  claim result.first == (if last is some(bound) and bound < @first { bound } else { @first })

  Range { first: min(@first, last else latest_bound), last }
}

pub fn Range.describe(self) -> Text {
  last = @last else return "generations {@first} to the end"
  if last == @first { "generation {last}" } else { "generations {@first} to {last}" }
}

// From this generation on, it has either all of them or none.
pub fn Range.steady_from(self) -> Int {
  if @last is some(last) { last + 1 } else { @first }
}

// Whether it has fewer generations than a rival.
pub spec fn Range.outranks(self, rival: Range) -> Bool {
  if @last is some(last) {
    if rival.last is some(rival_last) { last - @first < rival_last - rival.first } else { true }
  } else {
    rival.last is none and @first > rival.first
  }
}

// The lower its rank, the more specific it is. The end counts as far beyond any last generation.
pub fn Range.rank(self) -> Int { (@last else (2 * latest_bound)) - @first }
