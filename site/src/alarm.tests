import test_tabs { BrowserTab, css, role, wait }
import ./player { finish_season, is_in_sight, make_move, open_game, saved_text, switch_to, text }
import ./rules/coasts { Coast }
import ./rules/examples {
  at, chapel_cut_at_the_last, game_after, idle, moves_in, museum_threatened, three_homes_threatened,
  won_but_for_a_home,
}
import ./rules/game { Move }
import ./rules/grid { all_plots }
import ./tools { describe }

with test_tabs

const small_windows = [(390, 500), (320, 390), (844, 390)]

const notice_words = "This season's storm will crack the ground under the chapel."

// On Chapel Bay, a cottage will fall and the storm will crack the chapel's plot.
fn alarm_and_notice() -> List<Move> { moves_in("r2096 c40 e e e s1") }

// A game with the alarm alone, or else one that has the notice under it.
fn or_with_notice(moves: List<Move>, has_notice: Bool) -> (List<Move>, Coast) {
  if has_notice { (alarm_and_notice(), :chapel_bay) } else { (moves, :fossil_cliffs) }
}

// Turns the wheel until this much of the page is above the window.
fn scroll_to(tab: BrowserTab, top: F64) {
  tab.hover(css("body"))
  tab.scroll_by(css("body"), 0.0, top + tab.bounding_box(css("body")).y)
  wait(500ms)
  expect (tab.bounding_box(css("body")).y + top).abs() <= 1.0
}

// Whether these words are in sight with the page at its top, halfway and at its foot.
fn sightings(tab: BrowserTab, width: Int, height: Int, of: Str = "fall") -> List<Bool> {
  foot = tab.bounding_box(css("body")).height - F64(height)
  [0.0, foot / 2.0, foot].map(top => {
    scroll_to(tab, top)
    is_in_sight(tab, of, width, height)
  })
}

test "a small window shows the fall wherever it's scrolled, until the home is moved" {
  set_time_limit(180s)
  tab = open_game(moves_in("r2062 e e e e"))
  for (width, height) in small_windows {
    tab.resize(width, height)
    expect sightings(tab, width, height) == [true, true, true]
    make_move(tab, :relocate(at(6, 2), at(6, 6)))
    expect sightings(tab, width, height) == [false, false, false]
    tab.click("Undo")
    expect sightings(tab, width, height) == [true, true, true]
  }
}

// These windows are at the limits of each of the page's layouts.
test "in any window, one press ends the season, and fells a building just if that was in sight" {
  set_time_limit(180s)
  (width, height) = each((320, 390), (704, 390), (705, 600), (1120, 390), (1121, 390), (2560, 600))
  tab = open_game()
  tab.set_reduced_motion(true)
  tab.resize(width, height)
  for moves in [
    idle(0), idle(1), museum_threatened(), three_homes_threatened(), won_but_for_a_home(),
  ] {
    switch_to(tab, moves)
    does_fall =
      game_after(moves + idle(1)).village.buildings.size < game_after(moves).village.buildings.size
    expect sightings(tab, width, height) == List.filled(3, does_fall)
    expect not tab.overflows_horizontally(css("html"))
    make_move(tab, :end_season)
    expect tab.stored(:local, "village") == saved_text(moves + idle(1))
  }
}

test "the alarm counts the buildings, and the coast stays put when it goes" {
  tab = open_game(three_homes_threatened())
  coast = tab.bounding_box(css("#coast"))
  expect text(tab, "#alarm") == "3 buildings will fall this season"
  switch_to(tab, museum_threatened())
  expect text(tab, "#alarm") == "1 building will fall this season"
  switch_to(tab, idle(1))
  expect tab.count(css("#alarm")) == 0 and tab.bounding_box(css("#coast")) == coast
}

test "the pointer reaches every plot while the alarm shows" {
  set_time_limit(180s)
  (moves, coast) = or_with_notice(three_homes_threatened(), each(false, true))
  tab = open_game(moves, coast: coast)
  game = game_after(moves, coast: coast)
  tab.resize(320, 390)
  for plot in all_plots {
    // Going to its gauge scrolls each stretch into the window.
    if plot.row == 0 {
      tab.hover(css(".gauges li:nth-child({plot.stretch + 1}) strong"))
    }

    // The notice is over the back row from down there, and is in the sky once the page is at its
    // top.
    if plot.row == 6 and coast == :chapel_bay { tab.hover(css("h1")) }
    player.point_at(tab, plot.stretch, plot.row)
    expect text(tab, "#hint") == describe(game, plot)
  }
}

// The coast can be higher than the window, so it needs only to show.
fn is_focus_in_sight(tab: BrowserTab, height: Int) -> Bool {
  focus = tab.bounding_box(css(":focus"))
  if tab.is_focused(css("#coast")) { return 0.0 < focus.y + focus.height / 2.0 < F64(height) }
  focus.y >= 0.0
    and focus.y + focus.height <= F64(height) + 1.0
    and not focus.overlaps(tab.bounding_box(css("#alarms")))
}

test "going either way by Tab, the alarm never hides the focus, and no tooltip hides the alarm" {
  set_time_limit(180s)
  (moves, coast) = or_with_notice(moves_in("s1"), each(false, true))
  tab = open_game(moves, coast: coast)
  for (width, height) in small_windows {
    tab.resize(width, height)
    tab.focus("How to play")
    for key in List.filled(14, "tab") + List.filled(14, "shift+tab") {
      tab.press(key)
      wait(500ms)
      expect is_focus_in_sight(tab, height)
      if tab.count(role(:tooltip)) > 0 {
        expect not tab.bounding_box(role(:tooltip)).overlaps(tab.bounding_box(css("#alarms")))
      }
    }

    expect tab.is_focused("How to play")
  }
}

test "a dialog can cover the alarm, so no season ends behind one" {
  tab = open_game(moves_in("s1"))
  tab.click(each("Coasts", "How to play", "New game", "Visit the museum"))
  key = each("e", "w")
  tab.press(key)
  tab.click(css("dialog h2"))
  tab.press(key)
  expect tab.stored(:local, "village") == saved_text(moves_in("s1"))
}

// Undoing the last move brings the threat back.
test "an alarm or a notice that comes up over the focus moves it clear" {
  (moves, coast, words) = each(
    ("s1 r2026", Coast.fossil_cliffs, "1 building will fall this season"),
    ("r2096 e e e s1 b6", Coast.chapel_bay, notice_words),
  )

  tab = open_game(moves_in(moves), coast: coast)
  tab.resize(320, 390)
  tab.focus("Undo")
  scroll_to(tab, tab.bounding_box("Undo").y - tab.bounding_box(css("body")).y)
  tab.press("enter")
  wait(500ms)
  expect text(tab, ".track p") == words
  expect tab.is_focused("Undo") and is_focus_in_sight(tab, 390)
}

// The picture is 560 high. Row 0 ends at 404, and each row is 44 deep.
test "the arrow keys keep their plot in the window, and out from under the alarm" {
  set_time_limit(180s)
  (moves, played) = or_with_notice([], each(false, true))
  tab = open_game(moves, coast: played)
  tab.focus(css("#coast"))
  for (width, height) in small_windows {
    tab.resize(width, height)
    for (top, key, rows) in [(300.0, "up", [3, 4, 5, 6]), (0.0, "down", [3, 2, 1, 0])] {
      scroll_to(tab, top)

      // That takes the pointer off the coast, so the cursor starts again from row 3.
      tab.point_at(css("body"), 1.0, top + 100.0)
      for row in rows {
        tab.press(key)
        (coast, alarm) = (tab.bounding_box(css("#coast")), tab.bounding_box(css("#alarms")))
        scale = coast.height / 560.0
        foot = coast.y + F64(404 - row * 44) * scale
        expect foot - 44.0 * scale >= alarm.y + alarm.height and foot <= F64(height) + 1.0
      }
    }
  }
}

test "a tooltip at the top of the window keeps clear of the alarm" {
  (moves, coast) = or_with_notice([], each(false, true))
  tab = open_game(moves, coast: coast)
  tab.resize(390, 390)
  sand = tab.bounding_box(css(".gauges li:first-child .sand"))
  scroll_to(tab, sand.y + 5.0)
  tab.point_at(css("body"), sand.x + 5.0, sand.y + 10.0)
  wait(1s)
  expect not tab.bounding_box(role(:tooltip)).overlaps(tab.bounding_box(css("#alarms")))
}

test "the notice stays in a small window until the chapel is saved, and not just while pointing" {
  set_time_limit(180s)
  tab = open_game(moves_in("r2096 e e"), coast: :chapel_bay)
  tab.resize(320, 390)
  expect sightings(tab, 320, 390, of: notice_words) == [false, false, false]
  finish_season(tab)
  expect sightings(tab, 320, 390, of: notice_words) == [true, true, true]
  expect text(tab, "#advice") == "Get more sand onto Crab Hole, or draw the storm elsewhere."

  tab.press("2")
  for _ in 0..3 { tab.press_in(css("#coast"), "right") }
  expect text(tab, ".pointed strong, .pointed .fate") == "Crab Hole | Falls"
  expect is_in_sight(tab, notice_words, 320, 390)
  tab.press("enter")
  expect sightings(tab, 320, 390, of: notice_words) == [false, false, false]
  tab.click("Undo")
  expect sightings(tab, 320, 390, of: notice_words) == [true, true, true]
}

test "in any window, the notice and the alarm are both in sight, and neither covers the other" {
  set_time_limit(180s)
  tab = open_game(alarm_and_notice(), coast: :chapel_bay)
  for (width, height) in [
    (320, 390), (704, 390), (705, 600), (1120, 390), (1121, 390), (2560, 600),
  ] {
    tab.resize(width, height)
    expect sightings(tab, width, height, of: notice_words) == [true, true, true]
    expect sightings(tab, width, height, of: "will fall this season") == [true, true, true]
    expect not tab.bounding_box(css("#notice")).overlaps(tab.bounding_box(css("#alarm")))
    expect not tab.overflows_horizontally(css("html"))
  }

  switch_to(tab, chapel_cut_at_the_last(), coast: :chapel_bay)
  expect tab.count(css("#notice")) == 0
}
