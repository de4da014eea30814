// A small picture of a snowflake.
import ../music/design { Design }
import ../picture/crystal { hexagon_outline, sprouts_of }

// A thumbnail is too small to show any more.
const thumbnail_generations = 3

pub view Thumbnail(shown: Design) {
  live generations = shown.generations()
  live sprouts = sprouts_of(@generations[..min(@generations.size, thumbnail_generations)])

  <svg class="thumbnail" viewBox="-320 -320 640 640" aria-hidden="true">
    for index, ornament in shown.ornaments key index {
      outline = @sprouts.filter(it => it.ornament == index).map(it => it.outline()).join("")
      <path d={outline} fill={ornament.tint.color} stroke={ornament.tint.color} stroke-width="4"/>
    }
    <path class="hexagon" d={hexagon_outline()}/>
  </svg>
}
