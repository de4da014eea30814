// A small picture of a snowflake.
import ../music/design { Design }
import ../picture/crystal { hexagon_outline, sprouts_of }

// A thumbnail is too small to show more than the arms and their branches.
const thumbnail_depth = 2

pub view Thumbnail(shown: Design) {
  live sprouts = sprouts_of(shown.generations(), deepest: thumbnail_depth)

  <svg class="thumbnail" viewBox="-320 -320 640 640" aria-hidden="true">
    for index, ornament in shown.ornaments key index {
      outline = @sprouts.filter(it => it.ornament == index).map(it => it.outline()).join("")
      <path d={outline} fill={ornament.tint.color} stroke={ornament.tint.color} stroke-width="4"/>
    }
    <path class="hexagon" d={hexagon_outline()}/>
  </svg>
}
