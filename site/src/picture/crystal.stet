// The shape of the snowflake, which is worked out from the same notes that are played.
//
// Each side of the hexagon is a slow note. A decorated note sprouts a crystal from its edge, whose
// outline is the ornament and its mirror image: time runs from root to tip, and pitch sets the
// width. So each new note has two edges, on which a later generation sprouts.
import math { tau }
import ../music/design { corners }
import ../music/growth { Generation, spell_out }
import ../music/note { Note, index_at, interval_after, notes_between, slow_note_ticks }
import ../music/ornament { Ornament }
import ./point { Point, between, path_through, toward }

// The frame is a square, with the snowflake's middle at its own.
pub const frame_side = 660.0
pub const frame_view_box = "{-frame_side / 2.0} {-frame_side / 2.0} {frame_side} {frame_side}"

const hexagon_radius = 96.0
const arm_length = 226.0
const sixth = tau / 6.0

// Crystals double with each generation, so those that are too small to see are left out.
const smallest_crystal = 2.5

// A place where a crystal grows. `ground` is the direction of the edge that it stands on.
pub data Bud { root: Point, ground: Point, angle: F64, length: F64 }

// One use of an ornament, and all the mirrored places where it shows. `profile` is one side of a
// crystal of length 1: a point for the start of each note, and then the tip. `depth` is 1 for an
// arm, which stands on the hexagon, 2 for an arm's branch, and so on.
pub data Sprout {
  generation: Int,
  depth: Int,
  ornament: Int,
  notes: List<Note>,
  profile: List<Point>,
  buds: List<Bud>,
}

// The first side is the top one, and the rest follow clockwise.
fn side_angle(side: Int) -> F64 { F64(side) * sixth - tau / 4.0 }

pub fn corner_point(corner: Int) -> Point {
  toward(side_angle(corner) - sixth / 2.0) * hexagon_radius
}

pub fn hexagon_outline() -> Text { path_through(List.filled_by(corners, corner_point)) + "Z" }

pub fn sprouts_of(generations: [Generation], deepest: Int? = none) -> List<Sprout> {
  var sprouts = List<Sprout>()
  for side in 0..corners {
    angle = side_angle(side)
    root = between(corner_point(side), corner_point(side + 1), 0.5)
    arm = Bud { root, ground: toward(angle + tau / 4.0), angle, length: arm_length }
    add_sprouts(edit sprouts, generations, deepest, 1, side, 1, [arm])
  }

  sprouts
}

// Adds all that grows from the note at `parent` in the generation before the one at `place`.
fn add_sprouts(
  edit sprouts: List<Sprout>,
  generations: [Generation],
  deepest: Int?,
  place: Int,
  parent: Int,
  depth: Int,
  buds: [Bud],
) {
  if buds[0].length < smallest_crystal { return }
  Generation { number: generation, notes: line } = generations.get(place) else return
  plain = generations[place - 1].notes[parent]
  first = index_at(line, plain.start)
  notes = notes_between(line, plain.start, plain.end)

  // A note that stays plain keeps its buds for a later generation.
  if notes.size == 1 {
    return add_sprouts(edit sprouts, generations, deepest, place + 1, first, depth, buds)
  }

  ornament = notes[0].ornament else panic("Only an ornament divides a note.")
  is_falling = interval_after(generations[place - 1].notes, parent) < 0
  sprout = Sprout {
    generation,
    depth,
    ornament,
    notes,
    profile: profile_of(notes, is_falling),
    buds: copy buds,
  }

  sprouts.push(sprout)
  if depth == deepest { return }
  for at in 0..notes.size {
    add_sprouts(
      edit sprouts,
      generations,
      deepest,
      place + 1,
      first + at,
      depth + 1,
      sprout.buds_on(at),
    )
  }
}

// A falling ornament is turned the right way up, so that it has the same shape as a rising one.
fn profile_of(notes: [Note], is_falling: Bool) -> List<Point> {
  heights = notes.map(it => if is_falling { -it.pitch } else { it.pitch })
  lowest = heights.min() else panic("An ornament has notes.")
  highest = heights.max() else panic("An ornament has notes.")
  range = max(highest - lowest, 2)
  span = F64(notes.sum(it => it.length()))
  sides = List.filled_by(notes.size, at => Point {
    x: F64(notes[at].start - notes[0].start) / span,
    y: 0.022 + 0.085 * F64(heights[at] - lowest) / F64(range),
  })

  sides + [Point { x: 1.0, y: 0.0 }]
}

// Where a point of a profile is drawn, on the crystal's right (1) or left (-1) flank.
fn Bud.place(self, point: Point, flank: F64) -> Point {
  across = toward(@angle + tau / 4.0)

  // The crystal's foot is slanted to lie along the edge that it stands on.
  outward = if point.x == 0.0 { @ground * @ground.dot(across).sign() } else { across }
  @root + (toward(@angle) * point.x + outward * (point.y * flank)) * @length
}

pub fn Bud.outline(self, profile: [Point]) -> Text {
  left = profile.map(it => @place(it, -1.0))
  right = profile.reversed()[1..].map(it => @place(it, 1.0))
  path_through(left + right)
}

// Branches lean toward the tip, and are longest a third of the way along, as a real flake's are.
fn Sprout.buds_on(self, note: Int) -> List<Bud> {
  (from, to) = (@profile[note], @profile[note + 1])
  middle = (from.x + to.x) / 2.0
  taper = min(0.3 + 2.0 * middle, 1.55 - 1.3 * middle)
  scale = min(0.95 * (to.x - from.x).pow(0.6) * taper, 0.44)

  var buds = List<Bud>()
  for bud in @buds {
    for flank in [-1.0, 1.0] {
      (start, end) = (bud.place(from, flank), bud.place(to, flank))
      buds.push(Bud {
        root: between(start, end, 0.5),
        ground: (end - start) / (end - start).length(),
        angle: bud.angle + flank * sixth,
        length: bud.length * scale,
      })
    }
  }

  buds
}

// An SVG path of its crystals.
pub fn Sprout.outline(self) -> Text { @buds.map(bud => bud.outline(@profile)).join("") }

// An SVG path of the half of each crystal that catches the light.
pub fn Sprout.facets(self) -> Text {
  @buds.map(bud => path_through([bud.root] + @profile.map(it => bud.place(it, -1.0)))).join("")
}

// An SVG path of the crystal that an ornament makes by itself, lying along x from 0 to 100. It's
// even, as the ornament is drawn.
pub fn emblem(ornament: Ornament) -> Text {
  plain = Note { pitch: 0, start: 0, end: slow_note_ticks }
  notes = spell_out(plain, ornament.pattern.kind.sample, ornament, 0, is_swung: false)
  bud = Bud { root: Point { x: 0.0, y: 0.0 }, ground: toward(tau / 4.0), angle: 0.0, length: 100.0 }
  bud.outline(profile_of(notes, false))
}

pub fn Sprout.start(self) -> Int { @notes[0].start }

pub fn Sprout.end(self) -> Int { @notes[@notes.size - 1].end }

// Where the music has got to at this tick, on both flanks of each of its crystals.
pub fn Sprout.sparks(self, tick: Int) -> List<Point> {
  if not (@start() <= tick < @end()) { return [] }
  at = index_at(@notes, tick)
  share = F64(tick - @notes[at].start) / F64(@notes[at].length())
  (from, to) = (@profile[at], @profile[at + 1])
  @buds.flat_map(
    bud => [-1.0, 1.0].map(flank => between(bud.place(from, flank), bud.place(to, flank), share))
  )
}

// Where the plain melody has got to on the hexagon.
pub fn hexagon_spark(tick: Int) -> Point {
  side = tick / slow_note_ticks
  share = F64(tick % slow_note_ticks) / F64(slow_note_ticks)
  between(corner_point(side), corner_point(side + 1), share)
}

// Smaller crystals are drawn finer and more solid, so that they still show.
pub fn stroke_width(depth: Int) -> F64 { 1.5 / F64(depth) }

pub fn fill_opacity(depth: Int) -> F64 { min(0.16 + 0.14 * F64(depth), 0.8) }
