// Where the performance has got to, and which generations take part in it.
import ../audio/synth { Part, Score }
import ../music/timeline { has_joined, lap }
import ./speaker
import ./workshop

pub var is_playing = false

// It starts after the growing lap, so that the page opens on a whole snowflake.
pub var position = lap
pub var volume = 80
var jumped_to = lap

// How many generations have joined so far.
pub live joined =
  List.filled_by(workshop.generations.size, at => at).count(it => has_joined(it, @position))

pub live score = Score {
  parts: List.filled_by(workshop.generations.size, generation => Part {
    generation,
    notes: workshop.generations[generation],
  }),
  scale: workshop.design.scale,
  slow_note_seconds: workshop.design.slow_note_seconds(),
}

pub fn toggle() {
  speaker.wake()
  @is_playing = not @is_playing
}

pub fn grow_from_seed() {
  speaker.wake()
  jump_to(0.0)
  @is_playing = true
}

fn jump_to(target: F64) {
  @position = target
  @jumped_to = target
  speaker.jump_to(target)
}

pub fn set_volume(percent: Int) { @volume = percent }

// The sound's clock has the last word, but small differences are left alone, or the picture would
// jitter. Just after a jump the ear is still behind it, and the picture waits there.
pub fn keep_in_step(heard: F64) {
  seconds_apart = (heard - @position).abs() * workshop.design.slow_note_seconds()
  if @is_playing and seconds_apart > 0.04 { @position = max(heard, @jumped_to) }
}

task advance {
  run while @is_playing

  var last_frame = await Window.next_frame()
  loop {
    now = await Window.next_frame()
    @position += (now - last_frame) / 1000.0 / workshop.design.slow_note_seconds()
    last_frame = now
  }
}
