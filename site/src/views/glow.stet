// Lights up what's being played. It's a drawing of its own, over the snowflake, so that the browser
// needn't paint every crystal again at each frame.
import ../music/note { slow_note_ticks }
import ../picture/crystal { Sprout, frame_view_box, hexagon_spark }
import ../picture/point { path_through }
import ../state/player
import ../state/workshop

// A crystal is kept for a while after its last note, to fade.
const afterglow = slow_note_ticks / 3

fn is_lit(sprout: Sprout) -> Bool {
  sprout.start() <= player.tick < sprout.end() + afterglow and player.is_sounding(sprout.generation)
}

pub view Glow() {
  <svg class="glow" viewBox={frame_view_box} aria-hidden="true">
    for sprout in workshop.sprouts.filter(it => is_lit(it))
        key (sprout.generation, sprout.start()) {
      <Lit sprout={sprout}/>
    }
    if player.is_sounding(0) {
      spark = hexagon_spark(player.tick)
      <circle cx={spark.x} cy={spark.y} r="5.5"/>
    }
  </svg>
}

view Lit(sprout: Sprout) {
  live outline = sprout.outline()

  // A line of no length, with round ends, is a dot.
  live sparks = sprout.sparks(player.tick).map(it => path_through([it, it])).join("")

  <g data-generation={sprout.generation} class.past={player.tick >= sprout.end()}>
    <path class="lit" d={@outline} fill-opacity={min(0.17 * F64(sprout.depth), 0.9)}/>
    <path class="sparks" d={@sparks} stroke-width={2.0 + 7.0 / F64(sprout.depth)}/>
  </g>
}
