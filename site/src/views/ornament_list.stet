// The ornaments, and the editor for the one that's selected.
import icons { Icon }
import ../music/design { most_ornaments }
import ../music/growth { times_used }
import ../music/ornament { Ornament }
import ../music/range { Range }
import ../picture/crystal { emblem }
import ../state/selection
import ../state/workshop
import ./ornament_editor { OrnamentEditor }

pub view OrnamentList() {
  live ornaments = workshop.design.ornaments

  <section class="panel ornaments" aria-label="Ornaments" tabindex="-1">
    <header>
      <h2>"Ornaments"</h2>
      <button
        class="ghost small"
        disabled={@ornaments.size == most_ornaments}
        on.click={add_ornament()}
      >
        <Icon name={icons.plus}/>"New ornament"
      </button>
    </header>
    <ul>
      for index, ornament in @ornaments key index {
        <Card index={index} ornament={ornament}/>
      }
    </ul>
    if @ornaments.get(selection.ornament) is some(ornament) {
      <OrnamentEditor key={selection.ornament} index={selection.ornament} ornament={ornament}/>
    } else {
      <p class="empty">
        "With no ornaments, the melody stays a plain hexagon. Add one, and it sprouts."
      </p>
    }
  </section>
}

fn add_ornament() {
  workshop.change(it => it.add_ornament())
  selection.choose_ornament(workshop.design.ornaments.size - 1)
}

view Card(index: Int, ornament: Ornament) {
  live uses = times_used(workshop.generations, index)

  <li
    class.selected={index == selection.ornament}
    class.off={not ornament.is_on}
    style.color={ornament.tint.color}
  >
    <button
      class="plain"
      aria-label="Edit {ornament.title()}"
      aria-pressed={index == selection.ornament}
      data-tip="Used {@uses.with_noun("time", "times")}"
      on.click={selection.choose_ornament(index)}
    >
      <svg viewBox="-2 -14 104 28" preserveAspectRatio="none" aria-hidden="true">
        <path d="{emblem(ornament)}Z"/>
      </svg>
      <span class="words">
        <strong>{ornament.title()}</strong>
        <small>" for {ornament.pattern.describe()}"</small>
        if ornament.range.value != Range {} {
          <small>" in {ornament.range.value.describe()}"</small>
        }
      </span>
      <small class="uses">"×{@uses}"</small>
    </button>
    <input
      type="checkbox"
      role="switch"
      aria-label="Use {ornament.title()}"
      checked={ornament.is_on}
      on.change={workshop.change(it => it.ornaments[index].is_on = checked)}
    />
  </li>
}
