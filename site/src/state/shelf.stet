// The snowflakes that a person has made, each as they left it.
import json { Json, RawJson }
import ../music/design { Design }

// An entry that this page can't read, perhaps because a later page wrote it. `place` is how many of
// the readable ones come before it.
pub data Unreadable { text: Text, place: Int }

// The one that was edited last comes last.
pub data Shelf { designs: List<Design> = [], unreadable: List<Unreadable> = [] }

// `read` and `write` keep the unreadable ones among the designs, in one list.
pub Shelf is Json {
  skip unreadable
  is_saved = true
}

data Entries is Json { designs: List<RawJson> }

// It's none only if the text isn't a list of entries at all.
pub fn read(text: Str) -> Shelf? {
  // This is quicker, but would take any object that has no list for an empty shelf.
  if json.try_decode<Shelf>(text) is some(whole) and not whole.designs.is_empty() { return whole }

  var shelf = Shelf {}
  for entry in (try json.try_decode<Entries>(text)).designs {
    match json.try_decode<Design>(entry.text()) {
      some(design) => shelf.designs.push(design)
      none => shelf.unreadable.push(Unreadable { text: entry.text(), place: shelf.designs.size })
    }
  }

  shelf
}

pub fn write(shelf: Shelf) -> Text {
  if shelf.unreadable.is_empty() { return json.encode(shelf) }
  var entries = shelf.designs.map(it => json.encode(it))
  for kept in reverse shelf.unreadable { entries.insert(kept.place, kept.text) }
  `{"designs":[` + entries.join(",") + "]}"
}

// Keeps an edit. If it began from something that isn't here, such as a preset, or a snowflake that
// another tab has changed since, it makes a new one.
pub fn Shelf.revise(edit self, earlier: Design, edited: Design) {
  claim @designs.last() == edited

  // However many there are, no other snowflake is lost, and nor is any copy of one.
  claim every other in old @designs {
    other == earlier or @designs.count(it => it == other) >= old @designs.count(it => it == other)
  }

  // An edit can pass through a copy of another snowflake, and then takes away only the copy.
  claim @designs.size >= old @designs.size

  // Editing one replaces its entry, so a drag doesn't leave its steps behind.
  claim @designs.size == old @designs.size + (if old @designs.has(earlier) { 0 } else { 1 })

  // Those that can't be read stay as they are, in their order.
  claim texts_of(@unreadable) == old texts_of(@unreadable)

  if @designs.find_last_where(it => it == earlier) is some(at) { @remove(at) }
  @designs.push(edited)
}

// Takes away one snowflake, which was seen at `seen_at`. Another tab may have moved it since, so
// the position only tells it from its copies.
pub fn Shelf.discard(edit self, unwanted: Design, seen_at: Int) {
  claim @designs.count(it => it == unwanted) == max(old @designs.count(it => it == unwanted) - 1, 0)
  claim if (old @designs).get(seen_at) == unwanted {
    @designs == (old @designs)[..seen_at] + (old @designs)[seen_at + 1..]
  }

  // Whatever has happened meanwhile, every other snowflake stays, in its order.
  claim @designs.filter(it => it != unwanted) == old @designs.filter(it => it != unwanted)
  claim texts_of(@unreadable) == old texts_of(@unreadable)

  found = if @designs.get(seen_at) == unwanted { some(seen_at) } else { @designs.find(unwanted) }
  if found is some(at) { @remove(at) }
}

fn Shelf.remove(edit self, at: Int) {
  _ = @designs.remove(at)
  @unreadable =
    @unreadable.map(it => if it.place > at { Unreadable { ..it, place: it.place - 1 } } else { it })
}

spec fn texts_of(entries: [Unreadable]) -> [Text] { entries.map(it => it.text) }
