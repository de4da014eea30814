// The design that's being worked on, and all that follows from it.
import extra/undo { History }
import ../music/design { Design }
import ../music/presets
import ../picture/crystal

pub var design = presets.little_star

pub live generations = @design.generations()
pub live sprouts = crystal.sprouts_of(@generations)

var picked = 0

// The ornament that's being edited. If the one that was picked has gone, it's the last.
pub live selected = min(@picked, @design.ornaments.size - 1)

var history = History<Design>.new(max_steps: 200)
var is_mid_gesture = false

pub live can_undo = @history.can_undo()
pub live can_redo = @history.can_redo()

// Makes a change that's one step for Undo.
pub fn change(make_change: fn(edit Design)) {
  end_gesture()
  adjust(make_change)
  end_gesture()
}

// Makes a change that's part of a drag or of some typing. All that happens before `end_gesture` is
// one step for Undo.
pub fn adjust(make_change: fn(edit Design)) {
  var next = @design
  make_change(edit next)
  if next == @design { return }
  if not @is_mid_gesture { @history.record(@design) }
  @is_mid_gesture = true
  @design = next
}

pub fn end_gesture() { @is_mid_gesture = false }

pub fn undo() {
  end_gesture()
  @history.undo(edit @design)
}

pub fn redo() {
  end_gesture()
  @history.redo(edit @design)
}

pub fn select(index: Int) {
  end_gesture()
  @picked = index
}

pub fn add_ornament() {
  change(it => it.add_ornament())
  select(@design.ornaments.size - 1)
}
