import test_tabs { BrowserTab, css, wait }
import ./player { is_fall_in_sight, make_move, open_game }
import ./rules/examples { at, idle }
import ./rules/game { Move }

with test_tabs

const small_windows = [(390, 500), (320, 390), (844, 390)]

// Turns the wheel until this much of the page is above the window.
fn scroll_to(tab: BrowserTab, top: F64) {
  tab.hover(css("body"))
  tab.scroll_by(css("body"), 0.0, top + tab.bounding_box(css("body")).y)
  wait(500ms)
  expect (tab.bounding_box(css("body")).y + top).abs() <= 1.0
}

// Whether a fall is in sight with the page at its top, halfway and at its foot.
fn sightings(tab: BrowserTab, width: Int, height: Int) -> List<Bool> {
  foot = tab.bounding_box(css("body")).height - F64(height)
  [0.0, foot / 2.0, foot].map(top => {
    scroll_to(tab, top)
    is_fall_in_sight(tab, width, height)
  })
}

test "a small window shows the fall wherever it's scrolled, until the home is moved" {
  set_time_limit(180s)
  tab = open_game([Move.relocate(at(2, 0), at(6, 2))] + idle(4))
  for (width, height) in small_windows {
    tab.resize(width, height)
    expect sightings(tab, width, height) == [true, true, true]
    make_move(tab, :relocate(at(6, 2), at(6, 6)))
    expect sightings(tab, width, height) == [false, false, false]
    tab.click("Undo")
    expect sightings(tab, width, height) == [true, true, true]
  }
}
