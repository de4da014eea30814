// Keeps a person's work: each edit in Yours, and a snowflake for the page to open on.
import format { Flat }
import json { Json }
import storage
import ../music/design { Design }
import ../music/presets { Preset }
import ./cabinet
import ./shelf { Shelf }

const key = "snowflake"

// The snowflake that was edited or picked last. `unsaved` notes that it's an edit that Yours had no
// room for. They're one value, so that such an edit is never stored without its note.
data LastSave { design: Flat<Design>, unsaved: Bool = false }

LastSave is Json { omits_defaults = true }

// An edit that Yours has had no room for. It's to take the place of `earlier`, and `noted` is the
// version of it that has been put in the last save.
data Waiting { earlier: Design, edited: Design, noted: Design? = none }

live saved = storage.slot(key, LastSave { design: Flat(presets.little_star) }, shows_notice: false)
var waiting: List<Waiting> = []

// What the last save should have, until it does.
var due: Design? = none

pub live is_out_of_room = not @waiting.is_empty() or @saved.has_failed

pub fn last_design() -> Design { @saved.value.design.value }

// Lines up an edit for Yours. The `remember` that follows it stores it, if there's room.
pub fn record_edit(earlier: Design, edited: Design) {
  var latest = Waiting { earlier, edited }
  if @waiting.find_last_where(it => it.edited == earlier) is some(at) {
    latest = Waiting { ..@waiting.remove(at), edited }
  }

  @waiting.push(latest)
}

// Makes it the snowflake that the page opens on.
pub fn remember(design: Design) {
  @due = design
  store(_ => true)
}

// There may now be room for what didn't fit. If the snowflake that was deleted is on show, its
// waiting changes go with it.
pub fn use_freed_room(deleted: Design, on_show: Design) {
  store(it => it.earlier != deleted or it.edited != on_show)
}

task use_room_as_page_opens { store(_ => true) }

// Another tab can find a waiting edit in the last save, and put it in Yours.
live other_tabs = storage.watch(
  cabinet.key,
  on.outside_change: @waiting.retain(it => not cabinet.has_stored(it.edited)),
)

// Returns false if there's no room.
pub fn change_shelf(make_change: fn(edit Shelf)) -> Bool {
  // A snowflake that was saved before the page had a shelf may be someone's own, unless it's a
  // preset.
  var first = Shelf {}
  if @saved.found?.design.value is some(only) and Preset.all.all(it => it.design != only) {
    first.designs.push(only)
  }

  cabinet.change(first, make_change)
}

// Stores all that there's room for.
fn store(is_wanted: fn(Waiting) -> Bool) {
  // This is an edit from before a reload, or from another tab, which may have been closed.
  if stray_note() is some(design) {
    @waiting.insert(0, Waiting { earlier: design, edited: design, noted: design })
  }

  for tried in replace(edit @waiting, []) {
    if is_wanted(tried) and not change_shelf(it => it.revise(tried.earlier, tried.edited)) {
      @waiting.push(tried)
    }
  }

  // Now a stray is one that has stopped waiting.
  if stray_note() is some(design) { @saved.set(LastSave { design: Flat(design) }) }
  store_due()
}

fn store_due() {
  design = copy @due else return
  place = @waiting.find_last_where(it => it.edited == design)

  // The only stored copy of an edit gives way to nothing but another that has nowhere else to go.
  if place is none and stored_note() is not none { return }

  // The last save isn't replaced until there's a shelf, which takes it in.
  if cabinet.found is none and not change_shelf(_ => {}) { return }
  @saved.set(LastSave { design: Flat(design), unsaved: place is not none })
  if @saved.has_failed { return }
  @due = none
  if place is some(at) { @waiting[at].noted = design }
}

// The last save, if it's noted as unsaved. After a failed save, the slot doesn't hold what's
// stored.
fn stored_note() -> Design? {
  last = try json.try_decode<LastSave>(try Storage.get(:local, key))
  if last.unsaved { last.design.value } else { none }
}

// The same, unless it belongs to an edit that's waiting in this tab.
fn stray_note() -> Design? {
  design = try stored_note()
  if @waiting.any(it => it.noted == design) { none } else { design }
}
