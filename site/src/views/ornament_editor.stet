// The controls for one ornament.
import browser
import format { Flat }
import icons { Icon }
import ../music/ornament { Ornament, choose, fewest_beats, longest_name, most_beats }
import ../music/pattern { Direction, Kind, compared_intervals, describe_interval }
import ../music/range { Bound, Range, latest_bound, steady_generation }
import ../music/reasons { Disuse, why_unused }
import ../state/audition
import ../state/selection
import ../state/workshop
import ./pad { Pad }

pub view OrnamentEditor(index: Int, ornament: Ornament) {
  <div class="editor">
    <div class="line">
      <NameField index={index} name={ornament.name}/>
      <button
        class="ghost"
        aria-label="Hear this ornament"
        on.click={audition.ornament(ornament, workshop.design.is_swung())}
      >
        <Icon name={icons.volume_2}/>"Hear"
      </button>
      <button
        class="ghost icon"
        aria-label="Delete this ornament"
        data-tip="Delete this ornament"
        on.click={workshop.change(it => _ = it.ornaments.remove(index))}
      >
        <Icon name={icons.trash_2}/>
      </button>
    </div>
    <div class="line">
      "For"
      <select
        aria-label="Interval"
        value={ornament.pattern.kind}
        on.change={workshop.change(it => it.ornaments[index].pattern.kind = value)}
      >
        for kind in Kind.all {
          <option value={kind.name}>{kind.label}</option>
        }
      </select>
      if ornament.pattern.kind != :repeat {
        <select
          aria-label="Direction"
          value={ornament.pattern.direction}
          on.change={workshop.change(it => it.ornaments[index].pattern.direction = value)}
        >
          for direction in Direction.all {
            <option value={direction.name}>{direction.label}</option>
          }
        </select>
      }
    </div>
    <RangePicker index={index} range={ornament.range.value}/>
    <Pad index={index} ornament={ornament}/>
    <div class="line">
      <small class="hint">"Drag to draw."<br/>"Tap a note to rub it out."</small>
      <BeatCount index={index} beats={ornament.beats()}/>
    </div>
    if why_unused(workshop.design, workshop.generations, index) is some(reason) {
      <p class="unused" role="status">{explain(reason, ornament.range.value)}</p>
    }
    <Winners edited={ornament}/>
  </div>
}

// A name has no Undo of its own, because the browser's history of this field runs through every
// name that it has shown. The Undo and Redo keys are taken by `take_shortcut`, in keys.stet. The
// browser's menu still gets here, so its text is turned down, and the page's Undo or Redo is done
// instead.
view NameField(index: Int, name: Str) {
  var has_focus = false

  <input
    aria-label="Name"
    maxlength={longest_name}
    value={name}
    on.input={match browser.event_of(event.handle)?.as<InputEvent>()?.input_type else "" {
      // These also come from behind a dialog, where the page's Undo isn't on offer.
      "historyUndo" => if @has_focus { workshop.undo() }
      "historyRedo" => if @has_focus { workshop.redo() }
      else => workshop.adjust(:typing, it => it.ornaments[index].name = copy value)
    }}
    on.focus={@has_focus = true}
    on.blur={
      @has_focus = false
      workshop.end_gesture(:typing)
    }
  />
}

view RangePicker(index: Int, range: Range) {
  fn set(next: Range) {
    workshop.change(it => it.ornaments[index].range = Flat(next))
  }

  <div class="line range">
    "In generations"
    <select
      aria-label="First generation"
      value={range.first}
      on.change={set(range.starting_at(value))}
    >
      for generation in 1..=latest_bound {
        <option value={generation}>{generation}</option>
      }
    </select>
    "to"
    <select
      aria-label="Last generation"
      value={Int(range.last else steady_generation)}
      on.change={set(range.ending_at(Bound.of(value)))}
    >
      for generation in 1..=latest_bound {
        <option value={generation}>{generation}</option>
      }
      <option value={steady_generation}>"the end"</option>
    </select>
  </div>
}

view BeatCount(index: Int, beats: Int) {
  <button
    class="icon small"
    aria-label="Fewer beats"
    disabled={beats == fewest_beats}
    on.click={workshop.change(it => _ = it.ornaments[index].drawing.pop())}
  >
    <Icon name={icons.minus}/>
  </button>
  <span>"{beats} beats"</span>
  <button
    class="icon small"
    aria-label="More beats"
    disabled={beats == most_beats}
    on.click={workshop.change(it => it.ornaments[index].drawing.push(0))}
  >
    <Icon name={icons.plus}/>
  </button>
}

fn explain(reason: Disuse, range: Range) -> Text {
  there = if range == Range {} { "" } else { " in {range.describe()}" }
  match reason {
    :switched_off => "It's switched off."
    :always_beaten => "Other ornaments win every interval that it fits{there}."
    :only_holds => "It only holds, so its intervals stay plain."
    :needs_shorter(division) =>
      "The shortest note leaves it nothing to decorate{there}. It would be used at 1/{division}."
    :no_room => "The notes that it wins{there} are already too quick to have room for it."
    :beaten_where_it_fits => "Of the intervals that come up{there}, others win all that it fits."
    :nothing_fits => "No interval that it fits comes up{there}. Try changing the melody."
  }
}

// Shows which ornament wins each interval in one generation, and underlines the intervals that the
// edited one fits.
view Winners(edited: Ornament) {
  <div>
    <div class="line examined">
      "Winners in"
      <select
        aria-label="Winners in"
        value={selection.generation}
        on.change={selection.choose_generation(value)}
      >
        for generation in 1..steady_generation {
          <option value={generation}>"generation {generation}"</option>
        }
        <option value={steady_generation}>"generation {steady_generation} and later"</option>
      </select>
    </div>
    <ol class="winners" aria-label="Who wins each interval">
      for interval in compared_intervals {
        winner = choose(workshop.design.ornaments, interval, selection.generation)
          .map(at => workshop.design.ornaments[at])
        verdict = "{describe_interval(interval)}: {winner?.title() else "stays plain"}"
        <li
          aria-label={verdict}
          data-tip={verdict}
          class.won={winner is not none}
          class.fits={edited.pattern.fits(interval)}
          style.background-color={winner?.tint.color}
        >
          {interval.abs()}
        </li>
      }
    </ol>
    <small class="legend">
      <span>"← down"</span><span>"The most specific ornament wins"</span><span>"up →"</span>
    </small>
  </div>
}
