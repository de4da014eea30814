// Keeps the synthesizer up to date with the player.
import ../audio/output { Output }
import ../audio/synth { Orders, Score }
import ../music/timeline { lap }
import ./player

pub var is_broken = false

var is_awake = false
var unsent_jump: F64? = lap
var unsent_chime: Int? = none

// Orders go out whenever this changes. Its last part has the two clocks compared now and then.
live settings = (player.is_playing, player.volume, (player.position * 8.0).floor())

// Call this from the handler of a click or a key press.
pub fn wake() {
  @is_awake = true
  Output.unlock()
}

pub fn jump_to(position: F64) { @unsent_jump = position }

pub fn chime(pitch: Int) {
  wake()
  @unsent_chime = pitch
}

task conduct {
  run while @is_awake

  var sent_score = Score {}
  loop {
    sent_settings = @settings
    orders = Orders {
      score: if player.score == sent_score { none } else { player.score },
      is_playing: player.is_playing,
      volume: (F64(player.volume) / 100.0).powi(2),
      jump: @unsent_jump.take(),
      chime: @unsent_chime.take(),
    }

    sent_score = player.score

    answer = await Output.send(orders)
    @is_broken = answer is :broken

    // A jump that was asked for in the meantime makes the answer stale.
    if answer is :reached(position, delay_seconds) and @unsent_jump is none {
      player.keep_in_step(position - delay_seconds / sent_score.slow_note_seconds)
    }

    await until @settings != sent_settings
      or player.score != sent_score
      or @unsent_jump is not none
      or @unsent_chime is not none
  }
}
