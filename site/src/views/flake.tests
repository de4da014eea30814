import test_tabs { BrowserTab, css, open_tab }
import ../music/examples { ornament_for, six_cs }
import ../music/ornament { Tint }
import ../picture/path_reading { count_shapes, points_in }
import ./helpers { link_to, path_at }

with test_tabs

fn crystals(tab: BrowserTab, generation: Int, tint: Tint) -> Int {
  selector = ".crystals [data-generation='{generation}'] [fill='{tint.color}']"
  if tab.count(css(selector)) == 0 { 0 } else { count_shapes(path_at(tab, selector)) }
}

test "each crystal has the color of the ornament that made it" {
  tab = open_tab("/")
  tints: List<Tint> = [:cobalt, :violet, :ice, :rose]

  // The melody has three repeats, two leaps and a step.
  expect tints.map(tint => crystals(tab, 1, tint)) == [3, 2, 1, 0]

  // Its first generation has a repeat, a leap, 20 steps and a skip, and each shows on both flanks.
  expect tints.map(tint => crystals(tab, 2, tint)) == [2, 2, 40, 2]
}

test "a snowflake can reach further than half its frame's side, and still fit the square" {
  tab = open_tab(link_to(six_cs(128, [
    ornament_for(:anything, [none, 6, none, none], name: "Reach"),
  ])))
  var outlines = ""
  for generation in 1..=tab.count(css(".crystals [data-generation]")) {
    layers = ".crystals [data-generation='{generation}'] > g"
    for at in 1..=tab.count(css(layers)) {
      outlines.add(path_at(tab, "{layers}:nth-child({at}) [fill]"))
    }
  }

  // A path's points are rounded to a tenth.
  points = points_in(outlines)
  expect points.map(it => it.length()).max()?.is_near(338.2, 0.1) == true
  expect points.map(it => max(it.x.abs(), it.y.abs())).max() == 327.5
  expect tab.attribute(css(".crystals"), "viewBox") == "-330 -330 660 660"
}
