import test_tabs { BrowserTab, css }
import ./player { open_game }
import ./rules/examples { at, idle }
import ./rules/game { Move }

with test_tabs

// Whether any words about a fall are wholly inside a window of this size.
fn is_fall_in_sight(tab: BrowserTab, width: Int, height: Int) -> Bool {
  tab.bounding_boxes(css("p, button", showing: "fall")).any(box => {
    box.x >= 0.0
      and box.y >= 0.0
      and box.x + box.width <= F64(width)
      and box.y + box.height <= F64(height) + 1.0
  })
}

// A phone shows the five western stretches, so the red sign at Crab Hole is out of sight.
test "a phone warns of a home on the part of the coast that it isn't showing" {
  tab = open_game([Move.relocate(at(2, 0), at(6, 2))] + idle(4))
  tab.resize(390, 800)
  expect is_fall_in_sight(tab, 390, 800)
}
