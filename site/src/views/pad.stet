// Where an ornament is drawn, between the note that it decorates and the next one.
import ../music/ornament { Height, Ornament, highest_height, lowest_height }
import ../picture/grid { Cell, Grid, draw_stroke, margin, pad_height, pad_width, row_height }
import ../picture/point { Point, path_through }
import ../state/audition
import ../state/workshop

// `is_tap_on_note` stays true while a press that began on a note hasn't left it. Any pointer but
// the stroke's own is ignored until it ends.
data Stroke { pointer: Int, last: Cell, is_tap_on_note: Bool }

pub view Pad(index: Int, ornament: Ornament) {
  var stroke: Stroke? = none
  live layout = Grid(ornament)

  fn cell_under(event: PointerEvent) -> Cell {
    @layout.cell_at(Point { x: event.x, y: event.y } * (pad_width / event.width))
  }

  fn draw(from: Cell, to: Cell) {
    workshop.adjust(:drag, it => draw_stroke(edit it.ornaments[index].drawing, from, to))
    if 0 < to.beat < ornament.beats() { audition.note(@layout.pitch_of(to.height)) }
  }

  fn is_stray(event: PointerEvent) -> Bool {
    @stroke is some(stroke) and stroke.pointer != event.id
  }

  fn press(event: PointerEvent) {
    if event.button != 0 or is_stray(event) { return }
    cell = cell_under(event)
    is_tap_on_note =
      0 < cell.beat < ornament.beats() and ornament.drawing[cell.beat - 1] == cell.height
    @stroke = Stroke { pointer: event.id, last: cell, is_tap_on_note }
    workshop.end_gesture(:drag)
    draw(cell, cell)
  }

  fn follow(event: PointerEvent) {
    if is_stray(event) { return }
    last = @stroke?.last else return
    cell = cell_under(event)
    if cell == last { return }
    @stroke = Stroke { pointer: event.id, last: cell, is_tap_on_note: false }
    draw(last, cell)
  }

  fn lift(event: PointerEvent) {
    if is_stray(event) { return }
    if @stroke is some(stroke) and stroke.is_tap_on_note { set_beat(index, stroke.last.beat, none) }
    end_stroke()
  }

  fn end_stroke() {
    @stroke = none
    workshop.end_gesture(:drag)
  }

  <svg
    class="pad"
    viewBox="0 0 {pad_width} {pad_height}"
    role="group"
    aria-label="Drawing"
    style.color={ornament.tint.color}
    on.pointerdown={press(event)}
    on.pointermove={follow(event)}
    on.pointerup={lift(event)}
    on.pointercancel={if not is_stray(event) { end_stroke() }}
  >
    <Ruling layout={@layout}/>
    <path class="contour" d={contour(ornament)}/>
    <g class="fixed">
      <Bar ornament={ornament} beat={0} height={0}/>
      <circle cx={next_note(ornament).x} cy={next_note(ornament).y} r="7"/>
    </g>
    for beat in 1..ornament.beats() {
      <Beat index={index} ornament={ornament} beat={beat}/>
    }
  </svg>
}

view Ruling(layout: Grid) {
  <g aria-hidden="true">
    for height in lowest_height..=highest_height {
      y = layout.middle_of(height)
      if height % 2 == 0 {
        <rect class="stripe" y={y - row_height / 2.0} width={pad_width} height={row_height}/>
      }
      <text x="5" y={y + 3.5}>{workshop.design.scale.note_name(layout.pitch_of(height))}</text>
    }
    for beat in 0..=layout.beats {
      <path class="bar-line" d="M{layout.left_of(beat)} 0V{pad_height}"/>
    }
  </g>
}

// A beat's note, if it has one. The keys can change it too.
view Beat(index: Int, ornament: Ornament, beat: Int) {
  live layout = Grid(ornament)
  live height = ornament.drawing[beat - 1]
  live name = @height.map(it => workshop.design.scale.note_name(@layout.pitch_of(it)))

  fn nudge(steps: Int) {
    moved = ((@height else 0) + steps).clamp(lowest_height, highest_height)
    set_beat(index, beat, moved)
    audition.note(@layout.pitch_of(moved))
  }

  <g
    role="slider"
    tabindex="0"
    aria-label="Beat {beat + 1}"
    aria-orientation="vertical"
    aria-valuemin={lowest_height}
    aria-valuemax={highest_height}
    aria-valuenow={@height else 0}
    aria-valuetext={@name else "held"}
    on.keydown.up.prevent={nudge(@layout.pitch_of(1))}
    on.keydown.down.prevent={nudge(@layout.pitch_of(-1))}
    on.keydown={if event.key is "Delete" | "Backspace" { set_beat(index, beat, none) }}
  >
    <rect
      class="column"
      x={@layout.left_of(beat)}
      y="1"
      width={@layout.beat_width()}
      height={pad_height - 2.0}
    />
    if @height is some(height) { <Bar ornament={ornament} beat={beat} height={height}/> }
  </g>
}

// A note's bar runs on through the held beats after it.
view Bar(ornament: Ornament, beat: Int, height: Int) {
  layout = Grid(ornament)
  later = ornament.drawing[beat..]
  held = later.find_where(it => it is not none) else later.size

  <rect
    class="drawn"
    x={layout.left_of(beat) + 2.0}
    y={layout.middle_of(height) - 7.0}
    width={layout.beat_width() * F64(1 + held) - 4.0}
    height="14"
    rx="7"
  />
}

fn set_beat(index: Int, beat: Int, height: Height?) {
  // An Undo in the middle of a press may have taken the beat away.
  if beat >= workshop.design.ornaments[index].beats() { return }
  workshop.change(it => it.ornaments[index].drawing[beat - 1] = height)
}

fn next_note(ornament: Ornament) -> Point {
  Point { x: pad_width - margin / 2.0, y: Grid(ornament).middle_of(ornament.pattern.kind.sample) }
}

fn contour(ornament: Ornament) -> Text {
  layout = Grid(ornament)
  var points = List<Point>()
  for beat in 0..ornament.beats() {
    height = ornament.steps_at(beat, ornament.pattern.kind.sample) else continue
    points.push(Point {
      x: layout.left_of(beat) + layout.beat_width() / 2.0,
      y: layout.middle_of(height),
    })
  }

  path_through(points + [next_note(ornament)])
}
