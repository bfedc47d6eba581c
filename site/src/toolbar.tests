import test_tabs { BrowserTab, css, wait }
import ./player { click_at, is_fall_in_sight, open_game, switch_to, tap_at, text }
import ./rules/examples {
  crowded_moves, idle, moves_in, museum_threatened, three_homes_threatened, two_homes_threatened,
}
import ./rules/game { Game, Move }

with test_tabs

// A phone shows the five western stretches, so the red sign at Crab Hole is out of sight.
test "a phone warns of a home on the part of the coast that it isn't showing" {
  tab = open_game(moves_in("r2062 e e e e"))
  tab.resize(390, 800)
  expect is_fall_in_sight(tab, 390, 800)
}

test "in any window, whoever can see End season can see whether a building will fall" {
  set_time_limit(180s)
  games: List<(List<Move>, Bool)> = [
    (idle(1), false),
    (idle(5), true),
    (museum_threatened(), true),
    (crowded_moves(), true),
  ]

  tab = open_game()
  var misleading = List<(Int, Int)>()
  for (width, height) in [
    (320, 568), (390, 800), (844, 390), (1024, 768), (1280, 400), (1280, 800),
  ] {
    tab.resize(width, height)
    for (moves, is_threatened) in games {
      switch_to(tab, moves)
      scroll_to_the_button(tab, height)
      if is_fall_in_sight(tab, width, height) != is_threatened { misleading.push((width, height)) }
    }
  }

  expect misleading == []
}

// Scrolls no further down than it takes to show End season.
fn scroll_to_the_button(tab: BrowserTab, height: Int) {
  tab.hover("End season")
  button = tab.bounding_box("End season")
  tab.scroll_by("End season", 0.0, button.y + button.height - F64(height))
  wait(500ms)
}

test "End season counts the buildings that will fall, and stays put as they're moved" {
  tab = open_game(two_homes_threatened())
  place = tab.bounding_box("End season")
  expect text(tab, ".toll") == "2 buildings will fall"
  click_at(tab, 3, 2)
  click_at(tab, 0, 6)
  expect text(tab, ".toll") == "1 building will fall"
  click_at(tab, 4, 1)
  click_at(tab, 1, 6)
  expect tab.count(css(".toll")) == 0 and tab.bounding_box("End season") == place
}

test "End season counts all three homes, when losing them would end the game" {
  tab = open_game(three_homes_threatened())
  expect tab.count(css(".threat")) == 3 and text(tab, ".toll") == "3 buildings will fall"
  expect tab.attribute("End season", "aria-description") == "3 buildings will fall"
}

test "Wait out the year is beside End season, which is larger, and it adds no row" {
  set_time_limit(120s)
  tab = open_game()
  for (width, height) in [
    (320, 568), (390, 800), (768, 1024), (850, 390), (1121, 600), (1440, 900),
  ] {
    tab.resize(width, height)
    (main, other) = (tab.bounding_box("End season"), tab.bounding_box("Wait out the year"))
    expect other.y == main.y and main.y == tab.bounding_box("Undo").y
    expect 0.0 < other.x - (main.x + main.width) < 10.0 and 44.0 < other.width < main.width
    expect not tab.overflows_horizontally(css("html"))
  }

  expect tab.attribute("Wait out the year", "aria-description") == "1 building will fall"
}

test "on a phone, one tap presses a button after a hint of three lines" {
  set_time_limit(120s)
  (moves, button, outcome) = each(
    ("r2096 e", "End season", "Autumn, year 1 | 45 coins | Move 8 coins"),
    ("r2096 e b0", "Undo", "Summer, year 1 | 38 coins | Move 8 coins"),
    ("r2096 e b0", "Wait out the year", "Spring, year 2 | 56 coins | Move 8 coins"),
    ("r2096 e b0", "Barrier", "Summer, year 1 | 30 coins | Barrier 8 coins"),
  )

  tab = open_game(has_touch_screen: true)
  tab.resize(390, 844)
  tab.scroll_by(css("h1"), 0.0, 100.0)
  for down in [0.1, 0.5, 0.9] {
    switch_to(tab, moves_in(moves))
    tab.press("1")
    tap_at(tab, 3, 1)
    expect text(tab, "#hint").ends_with("It falls when the season ends!")
    box = tab.bounding_box(button)
    tab.finger_down(button, box.width / 2.0, box.height * down)
    tab.finger_up()
    wait(4s)
    expect text(tab, "#date strong, #coins, .tools [aria-pressed=true]") == outcome
  }
}

// Presses a button just inside its top or its foot, and does something before letting go.
fn press_edge(tab: BrowserTab, button: Str, is_finger: Bool, is_foot: Bool, meanwhile: fn()) {
  box = tab.bounding_box(button)
  (x, y) = (box.width / 2.0, if is_foot { box.height - 3.0 } else { 3.0 })
  if is_finger {
    tab.finger_down(button, x, y)
  } else {
    tab.point_at(button, x, y)
    tab.pointer_down()
  }

  meanwhile()

  // A button that's down is drawn a little smaller, about its middle.
  down = tab.bounding_box(button)
  expect (down.y + down.height / 2.0 - (box.y + box.height / 2.0)).abs() < 0.01
  if is_finger { tab.finger_up() } else { tab.pointer_up() }
}

// The arrow keys put the cursor on Blue Lias, in this row or the one behind it.
fn aim_at_blue_lias(tab: BrowserTab, tool: Tool, is_on_crack: Bool) {
  tab.press("{Int(tool) + 1}")
  for key in ["left", "left", "down"] { tab.press_in(css("#coast"), key) }
  if is_on_crack { tab.press("down") }
  line = tab.bounding_box(css("#hint"))
  expect line.y + line.height <= tab.bounding_box(css(".toolbar")).y
}

// The hint changes as the coast loses the focus, and again as another tab builds at the cursor.
test "whatever the hint says or comes to say, a press keeps the button that it landed on" {
  set_time_limit(180s)
  (width, is_finger) = each((320, true), (390, true), (768, true), (390, false), (768, false))
  tab = open_game(has_touch_screen: is_finger)
  tab.resize(width, 1400)
  for tool in Tool.all {
    other = if tool == :steps { Tool.move } else { Tool.steps }
    for (is_on_crack, is_foot) in [(true, true), (false, false)] {
      switch_to(tab, moves_in("r2096 e"))
      aim_at_blue_lias(tab, tool, is_on_crack)
      press_edge(
        tab,
        other.title,
        is_finger,
        is_foot,
        () => switch_to(tab, moves_in("r2096 e b3 c32")),
      )
      expect tab.attribute(other.title, "aria-pressed") == "true"
      expect text(tab, "#hint") == other.purpose(Game(:fossil_cliffs))
    }
  }

  // The cards' button is under the hint too.
  aim_at_blue_lias(tab, :move, true)
  press_edge(tab, "Visit the museum", is_finger, true, () => wait(500ms))
  expect tab.count(css("dialog")) == 1
}

test "the hint goes on after a press that makes no click" {
  tab = open_game(moves_in("r2096 e"), has_touch_screen: true)
  tap_at(tab, 3, 1)
  tab.finger_down("End season", 20.0, 20.0)
  tab.cancel_touch()
  tab.press("3")
  wait(1s)
  expect text(tab, "#hint") == "That ground is cracked, and falls when the season ends."
}
