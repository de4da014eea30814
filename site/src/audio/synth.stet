// Plays the generations together. The same code feeds the speakers and makes a recording.
import ../music/growth { Generation }
import ../music/note { Note, index_at }
import ../music/scale { Scale, hertz_of }
import ../music/timeline { has_joined, tick_at }
import ./hall { Hall }
import ./instrument { Instrument, Partial, instrument_for }

// `generation` is its number. `place` is how many generations come before it, muted or not.
pub data Part { generation: Int, place: Int, notes: List<Note> }

pub fn parts_of(generations: [Generation]) -> List<Part> {
  List.filled_by(generations.size, place => Part {
    generation: generations[place].number,
    place,
    notes: generations[place].notes,
  })
}

// A generation that's muted has no part.
pub data Score {
  parts: List<Part> = [],
  scale: Scale = :pentatonic,
  slow_note_seconds: F64 = 1.0,
  is_doubled: Bool = true,
}

// What the page tells the synthesizer. The score is only sent when it has changed.
pub data Orders {
  is_playing: Bool,
  volume: F64 = 1.0,
  score: Score? = none,
  jump: F64? = none,
  chime: Int? = none,
}

// Notes start between slices of this many samples, which is well under a millisecond.
const slice_size = 64

// This brings the loudest moments of a typical snowflake to about three quarters of full scale.
const gain = 1.5

// A note as it was struck. If any of this changes, it's struck again.
data Held { start: Int, piano_key: Int, is_doubled: Bool }

// What one generation is sounding.
type Voice { held: Held? = none, partials: List<Partial> = [] }

fn Voice.release(edit self) {
  claim @held is none

  @held = none
  for edit partial in @partials { partial.damp() }
}

fn Voice.add_to(edit self, edit block: [F32]) {
  for edit partial in @partials { partial.add_to(edit block) }
  @partials.retain(it => it.is_audible())
}

pub type Synth {
  score: Score = Score {},
  position: F64 = 0.0,
  is_playing: Bool = false,
  volume: F64 = 1.0,
  rate: F64,
  voices: Map<Int, Voice> = Map(),
  tryout: Voice = Voice {},
  hall: Hall,
}

pub fn Synth.new(rate: F64) -> Synth { Synth { rate, hall: Hall(rate) } }

// Returns the position that it has reached.
pub fn Synth.obey(edit self, orders: Orders) -> ignorable F64 {
  claim @is_playing == orders.is_playing
  claim identical(@score, orders.score else old @score)

  // No note is carried over a jump, so the one that it lands on is always struck.
  claim if orders.jump is not none {
    every _, voice in @voices { voice.held is none }
  }

  if orders.score is some(score) { @score = score }
  if orders.jump is some(position) {
    @position = position
    for _, edit voice in @voices { voice.release() }
  }

  if orders.chime is some(pitch) { @chime(pitch) }
  @is_playing = orders.is_playing
  @volume = orders.volume
  @position
}

// Sounds one note at once, apart from the score.
fn Synth.chime(edit self, pitch: Int) {
  @tryout.release()
  @tryout.partials.append(Instrument.chimes.strike(@score.scale.hertz(pitch), false, 1.8, @rate))
}

// Fills a silent block with the next samples, left and right in turn.
pub fn Synth.fill(edit self, edit block: [F32]) {
  for start in 0..block.size by slice_size {
    edit slice = block[start..min(start + slice_size, block.size)]
    @follow_score()
    for _, edit voice in @voices { voice.add_to(edit slice) }
    @tryout.add_to(edit slice)
    if @is_playing {
      @position += F64(slice.size / 2) / (@rate * @score.slow_note_seconds)
    }
  }

  @hall.add_to(edit block)
  for edit sample in block { sample = F32(round_off(gain * F64(sample)) * @volume) }
}

// Bends a peak that might clip. The rest is left alone, since any bend roughens pure tones.
fn round_off(sample: F64) -> F64 {
  knee = 0.55
  room = 0.33
  if sample.abs() <= knee { return sample }
  (knee + room * ((sample.abs() - knee) / room).tanh()).copysign(sample)
}

// Whether `held` is the note that a part has at this position, in the score's scale and octaves.
spec fn Score.is_due(self, part: Part, position: F64, held: Held) -> Bool {
  part.notes.get(index_at(part.notes, tick_at(position))) is some(note)
    and held.start == note.start
    and held.piano_key == @scale.key(note.pitch)
    and held.is_doubled == @is_doubled
}

// Makes each voice hold the note that the score has at this position. Nothing is scheduled ahead,
// so an edit, a jump or a mute is heard at once.
fn Synth.follow_score(edit self) {
  // No generation that should be heard is left out.
  claim every part in @score.parts {
    if @is_playing and has_joined(part.place, @position) {
      @voices.get(part.generation)?.held is not none
    }
  }

  // No voice holds a wrong note, or hangs on after a pause, a mute or a jump.
  claim every generation, voice in @voices {
    if voice.held is some(held) {
      @is_playing and any part in @score.parts {
        part.generation == generation
          and has_joined(part.place, @position)
          and @score.is_due(part, @position, held)
      }
    }
  }

  for generation, edit voice in @voices {
    invariant every earlier, kept in @voices {
      if not _rest.has(earlier) and kept.held is not none {
        @is_playing and any part in @score.parts {
          part.generation == earlier and has_joined(part.place, @position)
        }
      }
    }

    is_wanted = @is_playing
      and @score.parts.any(it => it.generation == generation and has_joined(it.place, @position))
    if not is_wanted and voice.held is not none { voice.release() }
  }

  if not @is_playing { return }
  for at, part in @score.parts {
    invariant every done in @score.parts[..at] {
      if has_joined(done.place, @position) { @voices.get(done.generation)?.held is not none }
    }

    // A voice that's sounding has the right note, unless its part is still to come.
    invariant every generation, voice in @voices {
      if voice.held is some(held) {
        any index, own in @score.parts {
          own.generation == generation
            and has_joined(own.place, @position)
            and (index >= at or @score.is_due(own, @position, held))
        }
      }
    }

    if not has_joined(part.place, @position) { continue }
    current = part.notes[index_at(part.notes, tick_at(@position))]
    key = @score.scale.key(current.pitch)
    due = Held { start: current.start, piano_key: key, is_doubled: @score.is_doubled }
    edit voice = @voices.get_or_insert(part.generation, Voice {})
    if voice.held == due { continue }

    voice.release()
    voice.held = due
    voice.partials.append(@score.strike(part.generation, hertz_of(key), @rate))
  }
}

// Generations that share an instrument share its loudness too.
fn Score.strike(self, generation: Int, hertz: F64, rate: F64) -> List<Partial> {
  played_on = instrument_for(generation)
  sharers = @parts.count(it => instrument_for(it.generation) == played_on)
  played_on.strike(hertz, @is_doubled, 1.0 / F64(sharers).sqrt(), rate)
}
