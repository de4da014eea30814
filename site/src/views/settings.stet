// How far the decoration goes, and how it's played.
import ../music/design { divisions }
import ../music/scale { Scale }
import ../state/player
import ../state/workshop
import ./slider { Slider }

const octaves_tip = "Doubles the slow generations lower, and the quick ones higher"
const swing_tip = "Plays each ornament's beats in pairs, long and then short"

pub view Settings() {
  live chosen = workshop.design
  live milliseconds = (@chosen.slow_note_seconds() * 1000.0 / F64(@chosen.division)).to_fixed(0)
  live shortest = "1/{@chosen.division} · {@milliseconds} ms"
  live slow = "{@chosen.slow_note_seconds().to_fixed(1)} s"

  <section class="panel settings" aria-label="Settings">
    <label>
      <span>"Shortest note"</span>
      <small>{@shortest}</small>
      <Slider
        aria-label="Shortest note"
        aria-valuetext={@shortest}
        min="0"
        max={divisions.size - 1}
        setting={divisions.partition_point(it => it < @chosen.division)}
        on.slide={workshop.adjust(:drag, it => it.division = divisions[value])}
        on.release={workshop.end_gesture(:drag)}
      />
    </label>
    <label>
      <span>"Slow note"</span>
      <small>{@slow}</small>
      <Slider
        aria-label="Slow note"
        aria-valuetext={@slow}
        min="15"
        max="80"
        setting={@chosen.slow_note}
        on.slide={workshop.adjust(:drag, it => it.slow_note = value)}
        on.release={workshop.end_gesture(:drag)}
      />
    </label>
    <select
      aria-label="Scale"
      value={@chosen.scale}
      on.change={workshop.change(it => it.scale = value)}
    >
      for scale in Scale.all {
        <option value={scale.name}>{scale.label}</option>
      }
    </select>
    <div class="pair">
      <label data-tip={octaves_tip}>
        <input
          type="checkbox"
          role="switch"
          data-tip={octaves_tip}
          checked={player.is_doubled}
          on.change={player.set_doubled(checked)}
        />
        "Octaves"
      </label>
      <label data-tip={swing_tip}>
        <input
          type="checkbox"
          role="switch"
          data-tip={swing_tip}
          checked={@chosen.is_swung()}
          on.change={workshop.change(it => it.set_swing(checked))}
        />
        "Swing"
      </label>
    </div>
  </section>
}
