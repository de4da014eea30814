// The shelf as the browser has it stored.
import storage
import ../music/design { Design }
import ./shelf { Shelf }

pub const key = "shelf"

live slot =
  storage.slot(key, Shelf {}, from_text: shelf.read, to_text: shelf.write, shows_notice: false)

// After a failed save, a slot holds what isn't stored, and no longer follows other tabs. So this
// stands in for it until a save succeeds.
var stand_in: Shelf? = none
live other_tabs = storage.watch(key, on.outside_change: catch_up())

// It's none if there's no shelf that can be read.
pub live found = if @slot.has_failed { @stand_in } else { @slot.found }

var stored_keys = Storage.keys(:local)

pub live is_unreadable = @found is none and @stored_keys.has(key)

// Before the slot replaces a text that it can't read, it copies that to this key.
pub live has_set_aside = @stored_keys.has("{key}.unread")

fn catch_up() {
  @stored_keys = Storage.keys(:local)
  if @slot.has_failed { @stand_in = read_stored() } else { @slot.read_again() }
}

fn read_stored() -> Shelf? { shelf.read(try Storage.get(:local, key)) }

pub fn has_stored(design: Design) -> Bool {
  read_stored() is some(stored) and stored.designs.has(design)
}

// Changes the newest shelf, or `first` if there's none. Returns false, and leaves the shelf as it
// was, if there's no room.
pub fn change(first: Shelf, make_change: fn(edit Shelf)) -> Bool {
  catch_up()
  before = copy @found
  var changed = copy before else first
  make_change(edit changed)
  @slot.set(changed)
  @stored_keys = Storage.keys(:local)
  @stand_in = if @slot.has_failed { before } else { none }
  not @slot.has_failed
}
