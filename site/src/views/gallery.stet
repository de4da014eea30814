// Snowflakes to start from.
import icons { Icon }
import ../music/presets { Preset }
import ../music/surprise { surprise }
import ../state/workshop
import ./thumbnail { Thumbnail }

pub view Gallery() {
  <div class="gallery" role="group" aria-label="Snowflakes to start from">
    for preset in Preset.all {
      <button
        class="plain"
        aria-pressed={workshop.design == preset.design}
        on.click={workshop.pick(preset.design)}
      >
        <span class="emblem"><Thumbnail shown={preset.design}/></span>
        {preset.title}
      </button>
    }
    <button class="plain" on.click={workshop.pick(surprise(Random.below(1_000_000_000)))}>
      <span class="emblem dice"><Icon name={icons.dices}/></span>
      "Surprise me"
    </button>
  </div>
}
