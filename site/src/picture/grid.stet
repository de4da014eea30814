// The grid on which an ornament is drawn: a column for each beat, and a row for each step.
import ../music/ornament { Drawing, Height, Ornament, highest_height, lowest_height }
import ./point { Point }

pub const pad_width = 300.0
pub const pad_height = 200.0
pub const row_height = 20.0

// There's this much room on the left for the notes' names, and on the right for the next note.
pub const margin = 30.0

pub data Cell { beat: Int, height: Height }

// The rows run the other way for an ornament that's only for falling intervals.
pub data Grid { beats: Int, is_falling: Bool }

pub fn Grid.new(ornament: Ornament) -> Grid {
  Grid { beats: ornament.beats(), is_falling: ornament.pattern.sample() < 0 }
}

pub fn Grid.beat_width(self) -> F64 { (pad_width - 2.0 * margin) / F64(@beats) }

pub fn Grid.left_of(self, beat: Int) -> F64 { margin + F64(beat) * @beat_width() }

pub fn Grid.middle_of(self, height: Int) -> F64 {
  row = if @is_falling { height - lowest_height } else { highest_height - height }
  (F64(row) + 0.5) * row_height
}

// A row's pitch, when the ornament starts from pitch 0.
pub fn Grid.pitch_of(self, height: Int) -> Int {
  if @is_falling { -height } else { height }
}

// The nearest cell to a point. Its beat is 0 over the first note, and `beats` over the next one.
pub fn Grid.cell_at(self, point: Point) -> Cell {
  beat = ((point.x - margin) / @beat_width()).floor().to_int_clamped(0, @beats)
  row = (point.y / row_height).floor().to_int_clamped(0, highest_height - lowest_height)
  Cell { beat, height: if @is_falling { lowest_height + row } else { highest_height - row } }
}

// Draws a straight stroke, so that a quick hand misses no beat. The first note and the next one
// aren't the ornament's to move, so it passes over those.
pub fn draw_stroke(edit drawing: Drawing, from: Cell, to: Cell) {
  for beat in max(min(from.beat, to.beat), 1)..=min(max(from.beat, to.beat), drawing.size) {
    drawing[beat - 1] = if beat == to.beat {
      to.height
    } else {
      from.height + (to.height - from.height) * (beat - from.beat) / (to.beat - from.beat)
    }
  }
}
