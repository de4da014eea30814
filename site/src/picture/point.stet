// Points in a drawing, where y runs down the screen.

pub data Point { x: F64, y: F64 }
pub Point is vector

pub fn toward(angle: F64) -> Point { Point { x: angle.cos(), y: angle.sin() } }

pub fn Point.length(self) -> F64 { @x.hypot(@y) }

pub fn Point.dot(self, other: Point) -> F64 { @x * other.x + @y * other.y }

pub fn between(from: Point, to: Point, share: F64) -> Point { from + (to - from) * share }

// An SVG path through the points.
pub fn path_through(points: [Point]) -> Text {
  "M" + points.map(it => "{it.x.to_fixed(1)} {it.y.to_fixed(1)}").join("L")
}
