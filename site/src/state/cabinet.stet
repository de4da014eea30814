// The shelf as the browser has it stored.
import storage
import ../music/design { Design }
import ./shelf { Shelf }

pub const key = "shelf"

live slot =
  storage.slot(key, Shelf {}, from_text: shelf.read, to_text: shelf.write, shows_notice: false)

// After a failed save, a slot holds what isn't stored, and no longer follows other tabs. So this
// stands in for it until a save succeeds.
var stand_in: Shelf? = none
live other_tabs = storage.watch(key, on.outside_change: catch_up())

// It's none if there's no shelf that can be read.
pub live found = if @slot.has_failed { @stand_in } else { @slot.found }

// Before the slot replaces a text that it can't read, it copies that to this key.
const aside_key = "{key}.unread"

var has_text = is_stored(key)
pub var has_set_aside = is_stored(aside_key)
pub live is_unreadable = @has_text and @found is none

fn is_stored(name: Str) -> Bool { Storage.get(:local, name) is not none }

fn catch_up() {
  @has_text = is_stored(key)
  @has_set_aside = is_stored(aside_key)
  if @slot.has_failed { @stand_in = read_stored() } else { @slot.read_again() }
}

fn read_stored() -> Shelf? { shelf.read(try Storage.get(:local, key)) }

pub fn has_stored(design: Design) -> Bool {
  read_stored() is some(stored) and stored.designs.has(design)
}

// Changes the newest shelf, or `first` if there's none. Returns false, and leaves the shelf as it
// was, if there's no room.
pub fn change(first: Shelf, make_change: fn(edit Shelf)) -> Bool {
  catch_up()
  before = copy @found
  var changed = copy before else first
  make_change(edit changed)
  @slot.set(changed)
  @has_set_aside = is_stored(aside_key)
  @stand_in = if @slot.has_failed { before } else { none }
  not @slot.has_failed
}
