// The generations, one above another, over the span of one slow note.
import ../audio/instrument { instrument_for }
import ../music/design { corners }
import ../music/growth { Generation }
import ../music/note { Note, notes_between, slow_note_ticks }
import ../music/pattern { describe_interval }
import ../music/reasons { winners_of }
import ../state/player
import ../state/workshop

const span_width = 240.0
const lane_height = 42.0
const note_height = 4.0

// All the lanes share one span of pitches, so an original note is at the same height in each.
data PitchSpan { lowest: Int, highest: Int }

fn PitchSpan.top_of(self, pitch: Int) -> F64 {
  share = if @lowest == @highest { 0.5 } else { F64(@highest - pitch) / F64(@highest - @lowest) }
  3.0 + share * (lane_height - note_height - 6.0)
}

live pitch = workshop.design.melody[player.side]
live next_pitch = workshop.design.melody[(player.side + 1) % corners]

live excerpts = workshop.generations.map(whole => Generation {
  number: whole.number,
  notes: notes_between(
    whole.notes,
    player.side * slow_note_ticks,
    (player.side + 1) * slow_note_ticks,
  ),
})

live pitches = @excerpts.flat_map(excerpt => excerpt.notes.map(it => it.pitch)) + [@next_pitch]

live pitch_span = PitchSpan {
  lowest: @pitches.min() else panic("There's always the next pitch."),
  highest: @pitches.max() else panic("There's always the next pitch."),
}

pub view Lanes() {
  <section class="panel" aria-label="Generations">
    <header><h2>"Generations"</h2></header>
    <div class="sides" role="group" aria-label="Slow notes">
      for side, pitch in workshop.design.melody key side {
        <button
          class="plain"
          aria-label="Go to note {side + 1}"
          aria-pressed={side == player.side}
          on.click={player.go_to(side)}
        >
          {workshop.design.scale.note_name(pitch)}
        </button>
      }
    </div>
    <small class="story">{story()}</small>
    <ol>
      for excerpt in @excerpts key excerpt.number {
        <li class.quiet={not player.is_sounding(excerpt.number)}>
          <Mixer generation={excerpt.number}/>
          <Roll notes={excerpt.notes}/>
        </li>
      }
    </ol>
  </section>
}

fn story() -> Text {
  (interval, ornaments) = (@next_pitch - @pitch, workshop.design.ornaments)
  opening = describe_interval(interval)
  if @excerpts.first_where(it => it.notes.size > 1) is some(decorated) {
    index = decorated.notes[0].ornament else panic("Only an ornament divides a note.")
    return "{opening}: {ornaments[index].title()} decorates it in generation {decorated.number}."
  }

  match winners_of(ornaments, interval).map(it => ornaments[it].title()) {
    [] if ornaments.any(it => it.pattern.fits(interval)) =>
      "{opening}: no ornament fits, of those that are switched on."
    [] => "{opening}: no ornament fits."
    [name] => "{opening}: {name} wins, but adds no notes."
    names => "{opening}: {names.join(" and ")} win in different generations, but add no notes."
  }
}

view Mixer(generation: Int) {
  line = workshop.generations.first_where(it => it.number == generation) else return

  <div class="mixer">
    <label>
      <input
        type="checkbox"
        aria-label="Hear generation {generation}"
        checked={player.heard.has(generation)}
        on.change={player.set_heard(generation, checked)}
      />
      <span>"{generation} · {instrument_for(generation).label}"</span>
    </label>
    <small class="size">"{line.notes.size} notes"</small>
    <button
      class="plain"
      aria-label="Solo generation {generation}"
      aria-pressed={player.solo == generation}
      on.click={player.toggle_solo(generation)}
    >
      "Solo"
    </button>
  </div>
}

// The original notes, at either end, are gold. The rest have the color of their ornament.
view Roll(notes: [Note]) {
  <svg viewBox="-3 0 256 {lane_height}" aria-hidden="true">
    for at, note in notes key at {
      tint = note.ornament.map(it => workshop.design.ornaments[it].tint)
      <rect
        class.original={at == 0}
        x={width_of(note.start % slow_note_ticks)}
        y={@pitch_span.top_of(note.pitch)}
        width={width_of(note.length()) - 0.5}
        height={note_height}
        rx="1.5"
        fill={tint?.color}
      />
    }
    <circle
      class="original"
      cx={span_width + 6.0}
      cy={@pitch_span.top_of(@next_pitch) + note_height / 2.0}
      r="3"
    />
    <path
      class="playhead"
      d="M{width_of(player.tick % slow_note_ticks).to_fixed(1)} 0V{lane_height}"
    />
  </svg>
}

fn width_of(ticks: Int) -> F64 { span_width * F64(ticks) / F64(slow_note_ticks) }
