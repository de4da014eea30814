// The design that's on show, and its history. It changes in three ways:
// - An edit, by `change` or `adjust`, goes into Yours, and the page will open on it.
// - A pick, by `pick`, doesn't go into Yours, but the page will open on it.
// - A look, by `look_at`, is for a link, and saves nothing.
import extra/undo { History }
import ../music/design { Design }
import ../picture/crystal
import ./address
import ./keeper
import ./selection

// `opening` counts the snowflakes that have been opened in this tab. Two drafts that share it are
// versions of one snowflake.
data Draft { design: Design, opening: Int = 0 }

pub type Gesture = press | drag | typing

// Each tab has its own design, and a new one starts from whichever was edited or picked last.
var draft = Draft { design: keeper.last_design() }
pub live design = @draft.design
pub live opening = @draft.opening

pub live generations = @design.generations()
pub live sprouts = crystal.sprouts_of(@generations)

var history = History<Draft>.new(max_steps: 200)
var under_way: Gesture? = none

pub live can_undo = @history.can_undo()
pub live can_redo = @history.can_redo()

// Makes an edit that's one step for Undo.
pub fn change(make_change: fn(edit Design)) {
  adjust(:press, make_change)
  end_gesture(:press)
}

// Makes an edit that's part of a gesture. All of its edits are one step for Undo, until it ends or
// another kind begins.
pub fn adjust(gesture: Gesture, make_change: fn(edit Design)) {
  var next = copy @draft
  make_change(edit next.design)
  if next == @draft { return }
  if @under_way != gesture { @history.record(@draft) }
  @under_way = gesture
  earlier = replace(edit @draft, next)
  save_edit_of(earlier.design)
}

// It leaves any other kind alone, since a field loses the focus only after a drag has begun.
pub fn end_gesture(gesture: Gesture) {
  if @under_way == gesture { @under_way = none }
}

pub fn end_any_gesture() { @under_way = none }

// It's saved even if it's on show, since a link or another tab may have left a different save.
pub fn pick(next: Design) {
  look_at(next)
  save_pick()
  selection.choose_ornament(0)
}

pub fn look_at(next: Design) {
  end_any_gesture()
  if next == @design { return }
  @history.record(@draft)
  @draft = Draft { design: next, opening: @draft.opening + 1 }
}

pub fn undo() {
  end_any_gesture()
  var next = copy @draft
  if @history.undo(edit next) { retrace_to(next) }
}

pub fn redo() {
  end_any_gesture()
  var next = copy @draft
  if @history.redo(edit next) { retrace_to(next) }
}

// An Undo or a Redo is an edit if it stays within one snowflake, and a pick if it goes to another.
fn retrace_to(next: Draft) {
  earlier = replace(edit @draft, next)
  if next.opening == earlier.opening { save_edit_of(earlier.design) } else { save_pick() }
}

fn save_edit_of(earlier: Design) {
  keeper.keep_edit(earlier, @design)
  address.drop_link()
}

fn save_pick() {
  keeper.keep_pick(@design)
  address.drop_link()
}
