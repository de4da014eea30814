// The design that's being worked on, and all that follows from it.
import router
import extra/undo { History }
import widgets/toasts
import ../music/design { Design }
import ../music/link
import ../picture/crystal
import ./keeper

// `opening` counts the snowflakes that have been opened in this tab. Two drafts that share it are
// versions of one snowflake.
data Draft { design: Design, opening: Int = 0 }

pub type Gesture = press | drag | typing

// Each tab has its own design, and a new one starts from whichever was edited or picked last.
var draft = Draft { design: keeper.last_design() }
pub live design = @draft.design

pub live generations = @design.generations()
pub live sprouts = crystal.sprouts_of(@generations)

var picked = 0

// The ornament that's being edited. If the one that was picked has gone, it's the last.
pub live selected = min(@picked, @design.ornaments.size - 1)

live selected_range = @design.ornaments.get(@selected)?.range.value
var chosen_generation: Int? = none

// The generation whose winners are shown.
pub live examined: Int = @chosen_generation else @selected_range?.first else 1

var history = History<Draft>.new(max_steps: 200)
var under_way: Gesture? = none

pub live can_undo = @history.can_undo()
pub live can_redo = @history.can_redo()

// Makes a change that's one step for Undo.
pub fn change(make_change: fn(edit Design)) {
  adjust(:press, make_change)
  end_gesture(:press)
}

// Makes a change that's part of a gesture. All of its changes are one step for Undo, until it ends
// or another kind begins.
pub fn adjust(gesture: Gesture, make_change: fn(edit Design)) {
  var next = copy @draft
  make_change(edit next.design)
  if next == @draft { return }
  if @under_way != gesture { @history.record(@draft) }
  @under_way = gesture
  move_to(next)
}

// It leaves any other kind alone, since a field loses the focus only after a drag has begun.
pub fn end_gesture(gesture: Gesture) {
  if @under_way == gesture { @under_way = none }
}

pub fn undo() {
  @under_way = none
  var next = copy @draft
  if @history.undo(edit next) { move_to(next) }
}

pub fn redo() {
  @under_way = none
  var next = copy @draft
  if @history.redo(edit next) { move_to(next) }
}

pub fn select(index: Int) {
  @under_way = none
  @picked = index
  @chosen_generation = none
}

pub fn examine(generation: Int) { @chosen_generation = generation }

// The range can also change by Undo or Redo, or because another ornament has taken the editor.
task examine_first_generation {
  restart on @selected, @selected_range, @draft.opening

  @chosen_generation = none
}

pub fn add_ornament() {
  change(it => it.add_ornament())
  select(@design.ornaments.size - 1)
}

// It's saved even if it's on show, since a link or another tab may have left a different save.
pub fn load(next: Design) {
  open(next)
  save()
  select(0)
}

fn open(next: Design) {
  @under_way = none
  if next == @design { return }
  @history.record(@draft)
  @draft = Draft { design: next, opening: @draft.opening + 1 }
}

// An edit changes the shelf, and so does undoing one. Going to another snowflake doesn't.
fn move_to(next: Draft) {
  earlier = replace(edit @draft, next)
  if next.opening != earlier.opening { return save() }
  keeper.keep_edit(earlier.design, next.design)
  drop_link()
}

fn save() {
  keeper.keep_pick(@design)
  drop_link()
}

// An edited design is no longer the one in the link, which would otherwise come back at a reload.
fn drop_link() {
  if router.fragment().is_empty() { return }

  // The page may be in any folder. A path that begins with two slashes can't be named in a link.
  router.replace(Href.on_this_site(router.url.cut('#').0) else "#")
}

// Only looking at someone else's snowflake doesn't replace the saved one.
task open_link {
  restart on router.fragment()

  if router.fragment().is_empty() { return }
  shared = link.decode(router.fragment()) else {
    toasts.show("The snowflake in that link couldn't be read. Was it cut short?", kind: :error)
    return
  }

  open(shared)
}
