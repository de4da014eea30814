// Lets a person hear a note or an ornament by itself.
import ../music/ornament { Ornament }
import ../music/swing { beat_start }
import ./player
import ./speaker

const even_beat_ms = 260

// While the music plays, the edit is heard in that, and a chime would only clash.
pub fn note(pitch: Int) {
  if not player.is_playing { speaker.chime(pitch) }
}

// Plays it as it's drawn, swung or even, and then the note that it leads to.
pub action ornament(drawn: Ornament, is_swung: Bool) {
  restart if running

  if player.is_playing { player.toggle() }
  interval = drawn.pattern.sample()
  beats = drawn.beats()
  starts = List.filled_by(beats + 1, it => beat_start(it, beats, beats * even_beat_ms, is_swung))
  for beat in 0..beats {
    if drawn.steps_at(beat, interval) is some(pitch) { note(pitch) }
    await sleep(Duration.from_ms(starts[beat + 1] - starts[beat]))
  }

  note(interval)
}
