// The snowflake as an SVG file.
import ../music/design { Design }
import ../picture/crystal { fill_opacity, hexagon_outline, sprouts_of, stroke_width }

pub fn draw(shown: Design) -> Text {
  var svg = "<svg xmlns='http://www.w3.org/2000/svg' viewBox='-360 -360 720 720'>\n"
  svg.add("<rect x='-360' y='-360' width='720' height='720' fill='#0d1a3d'/>\n")
  for sprout in sprouts_of(shown.generations()) {
    color = shown.ornaments[sprout.ornament].tint.color
    fill = "fill='{color}' fill-opacity='{fill_opacity(sprout.depth).to_fixed(2)}'"
    stroke = "stroke='{color}' stroke-width='{stroke_width(sprout.depth).to_fixed(2)}'"
    svg.add("<path {fill} {stroke} d='{sprout.outline()}'/>\n")
    svg.add("<path fill='white' fill-opacity='0.25' d='{sprout.facets()}'/>\n")
  }

  svg + "<path fill='#16295a' stroke='#ffdf94' stroke-width='2' d='{hexagon_outline()}'/>\n</svg>\n"
}
