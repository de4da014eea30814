// Keeps a person's work: each edit in Yours, and a snowflake for the page to open on.
//
// An edit comes to `keep_edit`, and joins the line of those that are waiting. `store_what_fits`
// then puts it on the shelf and in the last save. Unless storage is full, it has left the line by
// the time that the click is over.
import ../music/design { Design }
import ./cabinet { is_on_shelf, marked_design, open_cabinet }

// On the shelf, `edited` is to take the place of `earlier`.
data Revision { earlier: Design, edited: Design }

// An edit that isn't in Yours yet. `marked` is the version of it that was put in the last save.
data Waiting { revision: Revision, marked: Design? = none }

live cabinet = open_cabinet(on.outside_change: drop_edits_shelved_elsewhere())
var waiting: List<Waiting> = []

// What the last save should have, until it does.
var due: Design? = none

// What Yours lists, from the oldest, and what it has to say about the rest.
pub live own_designs: List<Design> = @cabinet.seen.shelf?.designs else []
pub live unreadable_entries = @cabinet.seen.shelf?.unreadable.size else 0
pub live is_list_unreadable = @cabinet.seen.is_unreadable
pub live has_set_aside = @cabinet.seen.has_set_aside

pub live is_out_of_room = not @waiting.is_empty() or @cabinet.has_last_save_failed

pub fn last_design() -> Design { @cabinet.last_design() }

// Puts the edit in Yours, and makes it the snowflake that the page opens on.
pub fn keep_edit(earlier: Design, edited: Design) {
  line_up(earlier, edited)
  @due = edited
  store_what_fits()
}

// Makes it the snowflake that the page opens on, and doesn't put it in Yours.
pub fn keep_pick(design: Design) {
  @due = design
  store_what_fits()
}

// Takes a snowflake out of Yours, and uses the room that this frees. If it's on show, its waiting
// changes go with it. Returns false if the browser refuses.
pub fn delete_own(unwanted: Design, seen_at: Int, on_show: Design) -> Bool {
  if not @cabinet.change_shelf(it => it.discard(unwanted, seen_at)) { return false }
  store_what_fits(abandoned: Revision { earlier: unwanted, edited: on_show })
  true
}

task use_room_as_page_opens { store_what_fits() }

// Another tab can find a waiting edit in the last save, and put it in Yours.
fn drop_edits_shelved_elsewhere() { @waiting.retain(it => not is_on_shelf(it.revision.edited)) }

// An edit that carries on from one that's waiting is merged with it.
fn line_up(earlier: Design, edited: Design) {
  var latest = Waiting { revision: Revision { earlier, edited } }
  if @waiting.find_last_where(it => it.revision.edited == earlier) is some(at) {
    latest = @waiting.remove(at)
    latest.revision.edited = edited
  }

  @waiting.push(latest)
}

fn store_what_fits(abandoned: Revision? = none) {
  marked = marked_design()
  if marked is some(design) { adopt(design) }
  @waiting.retain(it => it.revision != abandoned)
  shelve_waiting_edits()
  if marked is some(design) { unmark_unless_waiting(design) }
  save_what_is_due()
}

// A marked edit may be from before a reload, or from another tab, which may have been closed. Then
// it waits here, ahead of this tab's own.
fn adopt(marked: Design) {
  if is_waiting(marked) { return }
  @waiting.insert(0, Waiting { revision: Revision { earlier: marked, edited: marked }, marked })
}

// Those that don't fit go on waiting, in their order.
fn shelve_waiting_edits() {
  for tried in replace(edit @waiting, []) {
    Revision { earlier, edited } = tried.revision
    if not @cabinet.change_shelf(it => it.revise(earlier, edited)) { @waiting.push(tried) }
  }
}

fn unmark_unless_waiting(marked: Design) {
  if not is_waiting(marked) { _ = @cabinet.save_last(marked, is_marked: false) }
}

fn is_waiting(marked: Design) -> Bool { @waiting.any(it => it.marked == marked) }

fn save_what_is_due() {
  design = copy @due else return
  place = @waiting.find_last_where(it => it.revision.edited == design)

  // The only stored copy of an edit gives way to nothing but another that has nowhere else to go.
  if place is none and marked_design() is not none { return }
  if not @cabinet.save_last(design, is_marked: place is not none) { return }
  @due = none
  if place is some(at) { @waiting[at].marked = design }
}
