// The snowflakes that a person has made, each as they left it.
import json { Json }
import ../music/design { Design }

// The one that was edited last comes last.
pub data Shelf is Json { designs: List<Design> = [] }

// Keeps an edit. If it began from something that isn't here, such as a preset, or a snowflake that
// another tab has changed since, it makes a new one.
pub fn Shelf.revise(edit self, earlier: Design, edited: Design) {
  claim @designs.last() == edited

  // However many there are, no other snowflake is lost, and nor is any copy of one.
  claim every other in old @designs {
    other == earlier or @designs.count(it => it == other) >= old @designs.count(it => it == other)
  }

  // An edit can pass through a copy of another snowflake, and then takes away only the copy.
  claim @designs.size >= old @designs.size

  // Editing one replaces its entry, so a drag doesn't leave its steps behind.
  claim @designs.size == old @designs.size + (if old @designs.has(earlier) { 0 } else { 1 })

  if @designs.find_last_where(it => it == earlier) is some(at) { _ = @designs.remove(at) }
  @designs.push(edited)
}

// Takes away one snowflake, which was seen at `seen_at`. Another tab may have moved it since, so
// the position only tells it from its copies.
pub fn Shelf.discard(edit self, unwanted: Design, seen_at: Int) {
  claim @designs.count(it => it == unwanted) == max(old @designs.count(it => it == unwanted) - 1, 0)
  claim if (old @designs).get(seen_at) == unwanted {
    @designs == (old @designs)[..seen_at] + (old @designs)[seen_at + 1..]
  }

  // Whatever has happened meanwhile, every other snowflake stays, in its order.
  claim @designs.filter(it => it != unwanted) == old @designs.filter(it => it != unwanted)

  found = if @designs.get(seen_at) == unwanted { some(seen_at) } else { @designs.find(unwanted) }
  if found is some(at) { _ = @designs.remove(at) }
}
