import test_tabs { BrowserTab, css, wait }
import ./player { is_fall_in_sight, make_move, open_game, saved_text, switch_to }
import ./rules/examples { at, idle, museum_threatened, three_homes_threatened, won_but_for_a_crack }
import ./rules/game { Move, replay }

with test_tabs

const small_windows = [(390, 500), (320, 390), (844, 390)]

// Turns the wheel until this much of the page is above the window.
fn scroll_to(tab: BrowserTab, top: F64) {
  tab.hover(css("body"))
  tab.scroll_by(css("body"), 0.0, top + tab.bounding_box(css("body")).y)
  wait(500ms)
  expect (tab.bounding_box(css("body")).y + top).abs() <= 1.0
}

// Whether a fall is in sight with the page at its top, halfway and at its foot.
fn sightings(tab: BrowserTab, width: Int, height: Int) -> List<Bool> {
  foot = tab.bounding_box(css("body")).height - F64(height)
  [0.0, foot / 2.0, foot].map(top => {
    scroll_to(tab, top)
    is_fall_in_sight(tab, width, height)
  })
}

test "a small window shows the fall wherever it's scrolled, until the home is moved" {
  set_time_limit(180s)
  tab = open_game([Move.relocate(at(2, 0), at(6, 2))] + idle(4))
  for (width, height) in small_windows {
    tab.resize(width, height)
    expect sightings(tab, width, height) == [true, true, true]
    make_move(tab, :relocate(at(6, 2), at(6, 6)))
    expect sightings(tab, width, height) == [false, false, false]
    tab.click("Undo")
    expect sightings(tab, width, height) == [true, true, true]
  }
}

// These windows are at the limits of each of the page's layouts.
test "in any window, one press ends the season, and fells a building just if that was in sight" {
  set_time_limit(180s)
  (width, height) = each((320, 390), (704, 390), (705, 600), (1120, 390), (1121, 390), (2560, 600))
  tab = open_game()
  tab.set_reduced_motion(true)
  tab.resize(width, height)
  for moves in [
    idle(0), idle(1), museum_threatened(), three_homes_threatened(), won_but_for_a_crack(at(4, 6)),
  ] {
    switch_to(tab, moves)
    does_fall =
      replay(moves + idle(1)).village.buildings.size < replay(moves).village.buildings.size
    expect sightings(tab, width, height) == List.filled(3, does_fall)
    expect not tab.overflows_horizontally(css("html"))
    make_move(tab, :end_season)
    expect tab.stored(:local, "village") == saved_text(moves + idle(1))
  }
}
