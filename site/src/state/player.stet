// Where the performance has got to, and which generations take part in it.
import ../audio/synth { Score, parts_of }
import ../music/note { slow_note_ticks }
import ../music/timeline { has_joined, lap, tick_at }
import ./speaker
import ./workshop

pub var is_playing = false

// It starts after the growing lap, so that the page opens on a whole snowflake.
pub var position = lap
pub var volume = 80
pub var is_doubled = true
pub var solo: Int? = none
var muted: List<Int> = []
var jumped_to = lap

pub live tick = tick_at(@position)
pub live side = @tick / slow_note_ticks

live parts = parts_of(workshop.generations)
live numbers = @parts.map(it => it.generation)

// The generations that have joined so far.
pub live joined =
  @parts.filter_map(it => if has_joined(it.place, @position) { it.generation } else { none })

// The generations that take part. A solo counts only while its generation exists.
pub live heard: List<Int> = if @solo is some(only) and @numbers.has(only) {
  [only]
} else {
  @numbers.filter(it => not @muted.has(it))
}

pub live score = Score {
  parts: @parts.filter(it => @heard.has(it.generation)),
  scale: workshop.design.scale,
  slow_note_seconds: workshop.design.slow_note_seconds(),
  is_doubled: @is_doubled,
}

pub fn is_sounding(generation: Int) -> Bool { @joined.has(generation) and @heard.has(generation) }

pub fn toggle() {
  speaker.wake()
  @is_playing = not @is_playing
}

pub fn grow_from_seed() {
  speaker.wake()
  jump_to(0.0)
  @is_playing = true
}

// This ends any growing, so that the side is shown whole.
pub fn go_to(corner: Int) { jump_to(lap + F64(corner)) }

fn jump_to(target: F64) {
  @position = target
  @jumped_to = target
  speaker.jump_to(target)
}

pub fn set_volume(percent: Int) { @volume = percent }

pub fn set_doubled(is_on: Bool) { @is_doubled = is_on }

// A tick during a solo starts from what's being heard, so that no other box changes. A generation
// that's left out for now keeps its mute.
pub fn set_heard(generation: Int, is_heard: Bool) {
  @muted = @muted.filter(it => not @numbers.has(it))
    + @numbers.filter(it => if it == generation { not is_heard } else { not @heard.has(it) })
  @solo = none
}

pub fn toggle_solo(generation: Int) {
  @solo = if @solo == generation { none } else { generation }
  @muted = []
}

// The sound's clock has the last word, but small differences are left alone, or the picture would
// jitter. Just after a jump the ear is still behind it, and the picture waits there.
pub fn keep_in_step(by_ear: F64) {
  seconds_apart = (by_ear - @position).abs() * workshop.design.slow_note_seconds()
  if @is_playing and seconds_apart > 0.04 { @position = max(by_ear, @jumped_to) }
}

task advance {
  run while @is_playing

  var last_frame = await Window.next_frame()
  loop {
    now = await Window.next_frame()
    @position += (now - last_frame) / 1000.0 / workshop.design.slow_note_seconds()
    last_frame = now
  }
}

// Someone who pauses partway through the growing, and then edits, wants to see the whole result.
task finish_growing_on_edit {
  restart on workshop.design

  if not @is_playing and @position < lap { jump_to(@position + lap) }
}
