// The controls for one ornament.
import format { Flat }
import icons { Icon }
import ../music/growth { times_used }
import ../music/ornament { Ornament, choose, fewest_beats, longest_name, most_beats }
import ../music/pattern { Direction, Kind, compared_intervals, describe_interval }
import ../music/range { Bound, Range, latest_bound, steady_generation }
import ../state/audition
import ../state/workshop
import ./pad { Pad }

pub view OrnamentEditor(index: Int, ornament: Ornament) {
  <div class="editor">
    <div class="line">
      <input
        aria-label="Name"
        maxlength={longest_name}
        value={ornament.name}
        on.input={workshop.adjust(:typing, it => it.ornaments[index].name = copy value)}
        on.blur={workshop.end_gesture(:typing)}
      />
      <button class="ghost" aria-label="Hear this ornament" on.click={audition.ornament(ornament)}>
        <Icon name={icons.volume_2}/>"Hear"
      </button>
      <button
        class="ghost icon"
        aria-label="Delete this ornament"
        data-tip="Delete this ornament"
        on.click={workshop.change(it => _ = it.ornaments.remove(index))}
      >
        <Icon name={icons.trash_2}/>
      </button>
    </div>
    <div class="line">
      "For"
      <select
        aria-label="Interval"
        value={ornament.pattern.kind}
        on.change={workshop.change(it => it.ornaments[index].pattern.kind = value)}
      >
        for kind in Kind.all {
          <option value={kind.name}>{kind.label}</option>
        }
      </select>
      if ornament.pattern.kind != :repeat {
        <select
          aria-label="Direction"
          value={ornament.pattern.direction}
          on.change={workshop.change(it => it.ornaments[index].pattern.direction = value)}
        >
          for direction in Direction.all {
            <option value={direction.name}>{direction.label}</option>
          }
        </select>
      }
    </div>
    <RangePicker index={index} range={ornament.range.value}/>
    <Pad index={index} ornament={ornament}/>
    <div class="line">
      <small class="hint">"Drag to draw."<br/>"Tap a note to rub it out."</small>
      <BeatCount index={index} beats={ornament.beats()}/>
    </div>
    if why_unused(index, ornament) is some(reason) { <p class="unused" role="status">{reason}</p> }
    <Winners edited={ornament}/>
  </div>
}

view RangePicker(index: Int, range: Range) {
  fn set(next: Range) {
    workshop.change(it => it.ornaments[index].range = Flat(next))
  }

  <div class="line range">
    "In generations"
    <select
      aria-label="First generation"
      value={range.first}
      on.change={set(range.starting_at(value))}
    >
      for generation in 1..=latest_bound {
        <option value={generation}>{generation}</option>
      }
    </select>
    "to"
    <select
      aria-label="Last generation"
      value={Int(range.last else steady_generation)}
      on.change={set(range.ending_at(Bound.of(value)))}
    >
      for generation in 1..=latest_bound {
        <option value={generation}>{generation}</option>
      }
      <option value={steady_generation}>"the end"</option>
    </select>
  </div>
}

view BeatCount(index: Int, beats: Int) {
  <button
    class="icon small"
    aria-label="Fewer beats"
    disabled={beats == fewest_beats}
    on.click={workshop.change(it => _ = it.ornaments[index].drawing.pop())}
  >
    <Icon name={icons.minus}/>
  </button>
  <span>"{beats} beats"</span>
  <button
    class="icon small"
    aria-label="More beats"
    disabled={beats == most_beats}
    on.click={workshop.change(it => it.ornaments[index].drawing.push(0))}
  >
    <Icon name={icons.plus}/>
  </button>
}

fn why_unused(index: Int, ornament: Ornament) -> Text? {
  if times_used(workshop.generations, index) > 0 { return none }
  if not ornament.is_on { return "It's switched off." }
  if compared_intervals.all(it => choose(workshop.design.ornaments, it, 1) != index) {
    return "Other ornaments win every interval that it fits."
  }

  if ornament.drawing.all(it => it is none) { return "It only holds, so its intervals stay plain." }
  "It has nothing to decorate yet. Change the melody, or allow shorter notes."
}

// Shows which ornament wins each interval in one generation, and underlines the intervals that the
// edited one fits.
view Winners(edited: Ornament) {
  <div>
    <div class="line examined">
      "Winners in"
      <select aria-label="Winners in" value={workshop.examined} on.change={workshop.examine(value)}>
        for generation in 1..steady_generation {
          <option value={generation}>"generation {generation}"</option>
        }
        <option value={steady_generation}>"generation {steady_generation} and later"</option>
      </select>
    </div>
    <ol class="winners" aria-label="Who wins each interval">
      for interval in compared_intervals {
        winner = choose(workshop.design.ornaments, interval, workshop.examined)
          .map(at => workshop.design.ornaments[at])
        verdict = "{describe_interval(interval)}: {winner?.title() else "stays plain"}"
        <li
          aria-label={verdict}
          data-tip={verdict}
          class.won={winner is not none}
          class.fits={edited.pattern.fits(interval)}
          style.background-color={winner?.tint.color}
        >
          {interval.abs()}
        </li>
      }
    </ol>
    <small class="legend">
      <span>"← down"</span><span>"The most specific ornament wins"</span><span>"up →"</span>
    </small>
  </div>
}
