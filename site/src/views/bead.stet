// One of the six slow notes, on its corner of the hexagon.
import icons { Icon }
import ../music/design { highest_pitch, lowest_pitch }
import ../picture/crystal { corner_point, frame_side }
import ../state/audition
import ../state/player
import ../state/workshop

const pixels_per_step = 14.0

// Where a drag began, and with which pointer. Any other is ignored until it ends.
data Grip { pointer: Int, y: F64, pitch: Int }

pub view Bead(corner: Int) {
  var grip: Grip? = none
  live pitch = workshop.design.melody[corner]
  live name = workshop.design.scale.note_name(@pitch)
  live percent = corner_point(corner) * (100.0 / frame_side)

  fn tune(wanted: Int) {
    allowed = wanted.clamp(lowest_pitch, highest_pitch)
    if allowed != @pitch { audition.note(allowed) }
    workshop.adjust(:drag, it => it.melody[corner] = allowed)
  }

  fn nudge(steps: Int) {
    workshop.end_gesture(:drag)
    tune(@pitch + steps)
    workshop.end_gesture(:drag)
  }

  fn is_stray(event: PointerEvent) -> Bool { @grip is some(grip) and grip.pointer != event.id }

  fn grab(event: PointerEvent) {
    if event.button != 0 or is_stray(event) { return }
    workshop.end_gesture(:drag)
    @grip = Grip { pointer: event.id, y: event.client_y, pitch: @pitch }
  }

  fn drag(event: PointerEvent) {
    if is_stray(event) { return }
    start = @grip else return
    tune(start.pitch + ((start.y - event.client_y) / pixels_per_step).round().to_int_clamped())
  }

  fn let_go(event: PointerEvent) {
    if is_stray(event) { return }
    @grip = none
    workshop.end_gesture(:drag)
  }

  <div class="corner" style.left="{50.0 + @percent.x}%" style.top="{50.0 + @percent.y}%">
    <button
      class="plain"
      tabindex="-1"
      aria-label="Raise note {corner + 1}"
      disabled={@pitch == highest_pitch}
      on.click={nudge(1)}
    >
      <Icon name={icons.chevron_up}/>
    </button>
    <div
      class="bead"
      class.sounding={player.is_playing and player.side == corner}
      role="slider"
      tabindex="0"
      aria-label="Note {corner + 1}"
      aria-orientation="vertical"
      aria-valuemin={lowest_pitch}
      aria-valuemax={highest_pitch}
      aria-valuenow={@pitch}
      aria-valuetext={@name}
      on.pointerdown={grab(event)}
      on.pointermove={drag(event)}
      on.pointerup={let_go(event)}
      on.pointercancel={let_go(event)}
      on.keydown.up.prevent={nudge(1)}
      on.keydown.down.prevent={nudge(-1)}
    >
      {@name}
    </div>
    <button
      class="plain"
      tabindex="-1"
      aria-label="Lower note {corner + 1}"
      disabled={@pitch == lowest_pitch}
      on.click={nudge(-1)}
    >
      <Icon name={icons.chevron_down}/>
    </button>
  </div>
}
