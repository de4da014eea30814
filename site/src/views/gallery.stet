// Snowflakes to start from.
import icons { Icon }
import ../music/design { Design }
import ../music/presets { Preset }
import ../music/surprise { surprise }
import ../picture/crystal { hexagon_outline, sprouts_of }
import ../state/workshop

// A thumbnail is too small to show any more.
const thumbnail_generations = 3

pub view Gallery() {
  <div class="gallery" role="group" aria-label="Snowflakes to start from">
    for preset in Preset.all {
      <button
        class="plain"
        aria-pressed={workshop.design == preset.design}
        on.click={workshop.load(preset.design)}
      >
        <Thumbnail shown={preset.design}/>
        {preset.title}
      </button>
    }
    <button class="plain" on.click={workshop.load(surprise(Random.below(1_000_000_000)))}>
      <span class="dice"><Icon name={icons.dices}/></span>
      "Surprise me"
    </button>
  </div>
}

view Thumbnail(shown: Design) {
  live sprouts = sprouts_of(shown.generations()[..thumbnail_generations])

  <svg viewBox="-320 -320 640 640" aria-hidden="true">
    for index, ornament in shown.ornaments key index {
      outline = @sprouts.filter(it => it.ornament == index).map(it => it.outline()).join("")
      <path d={outline} fill={ornament.tint.color} stroke={ornament.tint.color} stroke-width="4"/>
    }
    <path class="hexagon" d={hexagon_outline()}/>
  </svg>
}
