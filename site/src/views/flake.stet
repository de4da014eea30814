// The snowflake itself.
import ../music/design { corners }
import ../picture/crystal { Sprout, fill_opacity, frame_view_box, hexagon_outline, stroke_width }
import ../state/player
import ../state/workshop
import ./bead { Bead }
import ./glow { Glow }
import ./transport { PlayButton }

pub view Flake() {
  live notes = workshop.generations[workshop.generations.size - 1].notes.size

  <div class="flake">
    <svg
      class="crystals"
      viewBox={frame_view_box}
      role="img"
      aria-label="A snowflake of {@notes} notes"
    >
      for generation in workshop.generations[1..] key generation.number {
        <Crystals generation={generation.number}/>
      }
      <path class="hexagon" d={hexagon_outline()}/>
      <path class="etching" d={hexagon_outline()} transform="scale(0.86)"/>
    </svg>
    if player.is_playing { <Glow/> }
    <p class="caption">{caption()}</p>
    <PlayButton/>
    for corner in 0..corners {
      <Bead corner={corner}/>
    }
  </div>
}

// The crystals that one generation adds.
view Crystals(generation: Int) {
  live sprouts = workshop.sprouts.filter(it => it.generation == generation)

  <g
    data-generation={generation}
    class.silent={not player.heard.has(generation)}
    class.grown={player.joined.has(generation)}
  >
    for depth in 1..=generation {
      layer = @sprouts.filter(it => it.depth == depth)
      if not layer.is_empty() { <Layer sprouts={layer} depth={depth}/> }
    }
  </g>
}

// All of a generation's crystals of one depth and one color are a single path.
view Layer(sprouts: [Sprout], depth: Int) {
  <g stroke-width={stroke_width(depth)} fill-opacity={fill_opacity(depth)}>
    for index, ornament in workshop.design.ornaments key index {
      outline = sprouts.filter(it => it.ornament == index).map(it => it.outline()).join("")
      if not outline.is_empty() {
        <path d={outline} fill={ornament.tint.color} stroke={ornament.tint.color}/>
      }
    }
    <path class="facets" d={sprouts.map(it => it.facets()).join("")}/>
  </g>
}

fn caption() -> Text {
  if player.joined.size == workshop.generations.size {
    return "Drag a gold note to change the tune."
  }

  match player.joined.size {
    1 => "First, the plain melody…"
    2 => "Each interval grows an ornament…"
    3 => "The ornaments grow their own…"
    else => "And so on, down to the shortest note."
  }
}
