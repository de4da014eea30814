// How an ornament's beats share its time: evenly, or in pairs of a long and a short.
import json { Json }

pub data Feel { swing: Bool = false }

// A null is neither on nor off, so it's refused.
pub Feel is Json {
  omits_defaults = true
  null_is_none = false
}

// A swung beat's length, in thirds of an even one. A pair has six.
spec fn thirds_in(beat: Int, beats: Int) -> Int {
  is_first_of_pair = beat % 2 == 0
  if not is_first_of_pair { 2 } else if beat + 1 < beats { 4 } else { 3 }
}

// The time that the beats before this one take up.
pub spec fn time_before(beat: Int, beats: Int, span: Int, is_swung: Bool) -> Int {
  if not is_swung { return span * beat / beats }
  span * range_list(0, beat).sum(it => thirds_in(it, beats)) / (3 * beats)
}

proof fn pairs_add_up(beat: Int, beats: Int) {
  require 0 <= beat <= beats
  claim range_list(0, beat).sum(it => thirds_in(it, beats))
    == 3 * beat + (if beat % 2 == 1 and beat < beats { 1 } else { 0 })

  if beat > 0 { pairs_add_up(beat - 1, beats) }
}

// How far into a span one of its beats starts. They count from 0, and the one after the last starts
// where the span ends.
pub fn beat_start(beat: Int, beats: Int, span: Int, is_swung: Bool) -> Int {
  require 0 <= beat <= beats and beats > 0
  claim result == time_before(beat, beats, span, is_swung)

  // Swing never moves a pair, or the end of the span.
  claim if beat % 2 == 0 or beat == beats { result == span * beat / beats }

  // It never hurries a beat, or holds one back beyond where the next would be.
  claim if span >= 0 { span * beat / beats <= result <= span * (beat + 1) / beats }

  proof pairs_add_up(beat, beats)
  is_late = is_swung and beat % 2 == 1 and beat < beats
  span * (3 * beat + (if is_late { 1 } else { 0 })) / (3 * beats)
}

expect [0, 1, 2, 3].map(it => beat_start(it, 3, 9, true)) == [0, 4, 6, 9]
expect [0, 1, 2, 3].map(it => beat_start(it, 3, 9, false)) == [0, 3, 6, 9]
