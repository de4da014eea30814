// Lets a person hear a note or an ornament by itself.
import ../music/ornament { Ornament }
import ./player
import ./speaker

const beat_time = 260ms

// While the music plays, the edit is heard in that, and a chime would only clash.
pub fn note(pitch: Int) {
  if not player.is_playing { speaker.chime(pitch) }
}

// Plays it as it's drawn, and then the note that it leads to.
pub action ornament(drawn: Ornament) {
  restart if running

  if player.is_playing { player.toggle() }
  interval = drawn.pattern.sample()
  for beat in 0..drawn.beats() {
    if drawn.steps_at(beat, interval) is some(pitch) { note(pitch) }
    await sleep(beat_time)
  }

  note(interval)
}
