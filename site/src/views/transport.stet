// The controls that start and stop the music.
import icons { Icon }
import ../state/player
import ../state/speaker
import ./slider { Slider }

pub view Transport() {
  <div class="transport">
    <button class="primary" on.click={player.grow_from_seed()}>
      <Icon name={icons.snowflake}/>"Hear it grow"
    </button>
    <label>
      <Icon name={icons.volume_2}/>
      <Slider
        aria-label="Volume"
        min="0"
        max="100"
        setting={player.volume}
        on.slide={player.set_volume(value)}
      />
    </label>
  </div>
  if speaker.is_broken {
    <p class="alert warning" role="alert">
      "This browser wouldn't start the sound, so the snowflake plays in silence."
    </p>
  }
}

// It sits in the middle of the hexagon.
pub view PlayButton() {
  <button
    class="plain play"
    aria-label={if player.is_playing { "Pause" } else { "Play" }}
    on.click={player.toggle()}
  >
    <Icon name={if player.is_playing { icons.pause } else { icons.play }}/>
  </button>
}
