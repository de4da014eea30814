// The design that's being worked on, and all that follows from it.
import router
import storage
import extra/undo { History }
import widgets/toasts
import ../music/design { Design }
import ../music/link
import ../music/presets
import ../picture/crystal

// Each tab has its own design, and a new one starts from whichever was edited last.
live saved = storage.slot("snowflake", presets.little_star)
pub var design = @saved.value

pub live generations = @design.generations()
pub live sprouts = crystal.sprouts_of(@generations)

var picked = 0

// The ornament that's being edited. If the one that was picked has gone, it's the last.
pub live selected = min(@picked, @design.ornaments.size - 1)

var history = History<Design>.new(max_steps: 200)
var is_mid_gesture = false

pub live can_undo = @history.can_undo()
pub live can_redo = @history.can_redo()

// Makes a change that's one step for Undo.
pub fn change(make_change: fn(edit Design)) {
  end_gesture()
  adjust(make_change)
  end_gesture()
}

// Makes a change that's part of a drag or of some typing. All that happens before `end_gesture` is
// one step for Undo.
pub fn adjust(make_change: fn(edit Design)) {
  var next = @design
  make_change(edit next)
  if next == @design { return }
  if not @is_mid_gesture { @history.record(@design) }
  @is_mid_gesture = true
  @design = next
  save()
}

pub fn end_gesture() { @is_mid_gesture = false }

pub fn undo() {
  end_gesture()
  if @history.undo(edit @design) { save() }
}

pub fn redo() {
  end_gesture()
  if @history.redo(edit @design) { save() }
}

pub fn select(index: Int) {
  end_gesture()
  @picked = index
}

pub fn add_ornament() {
  change(it => it.add_ornament())
  select(@design.ornaments.size - 1)
}

pub fn load(next: Design) {
  change(it => it = next)
  select(0)
}

// An edited design is no longer the one in the link, which would otherwise come back at a reload.
fn save() {
  @saved.set(@design)
  if router.fragment().is_empty() { return }

  // The page may be in any folder. A path that begins with two slashes can't be named in a link.
  router.replace(Href.on_this_site(router.url.cut('#').0) else "#")
}

// Only looking at someone else's snowflake doesn't replace the saved one.
task open_link {
  restart on router.fragment()

  if router.fragment().is_empty() { return }
  shared = link.decode(router.fragment()) else {
    toasts.show("The snowflake in that link couldn't be read. Was it cut short?", kind: :error)
    return
  }

  end_gesture()
  @history.change(edit @design, it => it = shared)
}
