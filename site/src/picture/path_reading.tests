// Reads back an SVG path, in which M starts a shape and L draws a line to its next point.
import ./point { Point }

// Each crystal, facet or spark in a path is a shape of its own, so this counts those.
pub fn count_shapes(path: Str) -> Int { shapes_in(path).size }

// Each is a path of its own.
pub fn shapes_in(path: Str) -> List<Text> { path.split('M').list()[1..].map(it => "M{it}") }

pub fn points_in(path: Str) -> List<Point> {
  pairs = path.replace("Z", "").replace("M", "L").split('L').list()[1..].map(it => "{it}")
  pairs.map(pair => {
    [x, y] = pair.words().list().filter_map(it => it.to_float()) else panic("It isn't a point.")
    Point { x, y }
  })
}
