import test_tabs { BrowserTab, css, open_tab }
import ../music/ornament { Tint }
import ../picture/path_reading { count_shapes }
import ./helpers { path_at }

with test_tabs

fn crystals(tab: BrowserTab, generation: Int, tint: Tint) -> Int {
  selector = ".crystals [data-generation='{generation}'] [fill='{tint.color}']"
  if tab.count(css(selector)) == 0 { 0 } else { count_shapes(path_at(tab, selector)) }
}

test "each crystal has the color of the ornament that made it" {
  tab = open_tab("/")
  tints: List<Tint> = [:cobalt, :violet, :ice, :rose]

  // The melody has three repeats, two leaps and a step.
  expect tints.map(tint => crystals(tab, 1, tint)) == [3, 2, 1, 0]

  // Its first generation has a repeat, a leap, 20 steps and a skip, and each shows on both flanks.
  expect tints.map(tint => crystals(tab, 2, tint)) == [2, 2, 40, 2]
}
