// The ornament that's in the editor, and the generation that its strip of winners shows. Neither is
// saved or undone.
import ./workshop

var chosen_ornament = 0
var chosen_generation: Int? = none

// If the one that was chosen has gone, it's the last.
pub live ornament = min(@chosen_ornament, workshop.design.ornaments.size - 1)

live range = workshop.design.ornaments.get(@ornament)?.range.value
pub live generation: Int = @chosen_generation else @range?.first else 1

pub fn choose_ornament(index: Int) {
  workshop.end_any_gesture()
  @chosen_ornament = index
  @chosen_generation = none
}

pub fn choose_generation(number: Int) { @chosen_generation = number }

// The range can also change by Undo or Redo, or because another ornament has taken the editor.
task return_to_first_generation {
  restart on @ornament, @range, workshop.opening

  @chosen_generation = none
}
