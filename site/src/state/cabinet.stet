// The browser's storage, which no other file touches. It holds the shelf, which Yours lists, and
// the last save, which the page opens on.
import format { Flat }
import json { Json }
import storage
import ../music/design { Design }
import ../music/presets { Preset }
import ./shelf { Shelf }

const shelf_key = "shelf"
const last_save_key = "snowflake"

// Before the slot replaces a shelf that it can't read, it copies the text to this key.
const aside_key = "{shelf_key}.unread"

// The snowflake that was edited or picked last. `unsaved` marks it as an edit that Yours had no
// room for. They're one value, so that such an edit is never stored without its mark.
data LastSave { design: Flat<Design>, unsaved: Bool = false }

LastSave is Json { omits_defaults = true }

// What a tab knows of the stored shelf. `shelf` is none if there isn't one that can be read.
pub data Survey { shelf: Shelf?, is_unreadable: Bool, has_set_aside: Bool }

pub helper open_cabinet(on.outside_change) {
  live shelf_slot = storage.slot(
    shelf_key,
    Shelf {},
    from_text: shelf.read,
    to_text: shelf.write,
    shows_notice: false,
  )

  live last_slot =
    storage.slot(last_save_key, LastSave { design: Flat(presets.little_star) }, shows_notice: false)

  live other_tabs = storage.watch(shelf_key, on.outside_change: follow_other_tab())

  pub var seen = survey(@shelf_slot.found)
  pub live has_last_save_failed = @last_slot.has_failed

  pub fn last_design() -> Design { @last_slot.value.design.value }

  // Changes the newest shelf. Returns false, and leaves it as it was, if there's no room.
  pub fn change_shelf(make_change: fn(edit Shelf)) -> Bool {
    var changed = shelf_to_store()
    make_change(edit changed)
    store_shelf(changed)
  }

  // Returns false if there's no room.
  pub fn save_last(design: Design, is_marked: Bool) -> Bool {
    // The last save isn't replaced until there's a shelf, which takes it in.
    if @seen.shelf is none and not start_shelf() { return false }
    @last_slot.set(LastSave { design: Flat(design), unsaved: is_marked })
    not @last_slot.has_failed
  }

  fn start_shelf() -> Bool { store_shelf(shelf_to_store()) }

  // Another tab may have just changed the shelf, or started one.
  fn shelf_to_store() -> Shelf {
    catch_up()
    @seen.shelf else first_shelf()
  }

  // A snowflake that was saved before the page had a shelf may be someone's own, unless it's a
  // preset.
  fn first_shelf() -> Shelf {
    only = @last_slot.found?.design.value else return Shelf {}
    if Preset.all.any(it => it.design == only) { Shelf {} } else { Shelf { designs: [only] } }
  }

  fn store_shelf(next: Shelf) -> Bool {
    @shelf_slot.set(next)
    @seen = survey(if @shelf_slot.has_failed { @seen.shelf } else { @shelf_slot.found })
    not @shelf_slot.has_failed
  }

  // Keeping the old value where it's equal makes a drag quicker while storage is full.
  fn catch_up() {
    newest = survey(newest_shelf())
    if newest != @seen { @seen = newest }
  }

  // If the stored text has become unreadable, the slot gives the shelf that it had.
  fn newest_shelf() -> Shelf? {
    if @shelf_slot.has_failed { return read_past_slot(shelf_key, shelf.read) }
    @shelf_slot.read_again()
    @shelf_slot.found
  }

  fn follow_other_tab() {
    catch_up()
    on.outside_change()
  }
}

pub fn is_on_shelf(design: Design) -> Bool {
  read_past_slot(shelf_key, shelf.read) is some(stored) and stored.designs.has(design)
}

// The last save, if it's marked as unsaved.
pub fn marked_design() -> Design? {
  last = try read_past_slot(last_save_key, json.try_decode<LastSave>)
  if last.unsaved { last.design.value } else { none }
}

// After a failed save, a slot holds what isn't stored, and no longer follows other tabs. This gives
// what really is stored.
fn read_past_slot<T: Owned>(key: Str, from_text: fn(Str) -> T?) -> T? {
  from_text(try Storage.get(:local, key))
}

fn survey(found: Shelf?) -> Survey {
  Survey {
    shelf: found,
    is_unreadable: found is none and is_stored(shelf_key),
    has_set_aside: is_stored(aside_key),
  }
}

fn is_stored(key: Str) -> Bool { Storage.get(:local, key) is not none }
