// Why a slow note stays plain, or an ornament goes unused.
import ./design { Design, divisions }
import ./growth { Generation, times_used }
import ./note { interval_after }
import ./ornament { Ornament, choose }
import ./pattern { compared_intervals }
import ./range { steady_generation }

// The ornaments that win an interval in any generation, in the order that they first do.
pub fn winners_of(ornaments: [Ornament], interval: Int) -> List<Int> {
  var winners = List<Int>()
  for generation in 1..=steady_generation {
    if choose(ornaments, interval, generation) is some(index) and not winners.has(index) {
      winners.push(index)
    }
  }

  winners
}

// `needs_shorter` holds the first shorter choice of shortest note with which it would be used. No
// such choice helps with any of the others.
pub type Disuse =
  | switched_off
  | always_beaten
  | only_holds
  | needs_shorter(division: Int)
  | no_room
  | beaten_where_it_fits
  | nothing_fits

// Returns none if it's used. `generations` are the design's own.
pub fn why_unused(design: Design, generations: [Generation], index: Int) -> Disuse? {
  if times_used(generations, index) > 0 { return none }
  ornament = design.ornaments[index]
  if not ornament.is_on { return :switched_off }
  if compared_intervals.all(it => not winners_of(design.ornaments, it).has(index)) {
    return :always_beaten
  }

  if ornament.drawing.all(it => it is none) { return :only_holds }
  for division in divisions.filter(it => it > design.division) {
    finer = Design { ..design, division }
    if times_used(finer.generations(), index) > 0 { return :needs_shorter(division) }
  }

  // Each line is offered to the generations up to the next that exists, and the last to all the
  // rest.
  var reason = Disuse.nothing_fits
  for place, line in generations {
    last_offer = generations.get(place + 1)?.number else max(line.number + 1, steady_generation)
    for number in line.number + 1..=last_offer {
      for at in 0..line.notes.size {
        interval = interval_after(line.notes, at)
        if not ornament.matches(interval, number) { continue }
        if choose(design.ornaments, interval, number) == index { return :no_room }
        reason = :beaten_where_it_fits
      }
    }
  }

  reason
}
