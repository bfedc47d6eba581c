import test_tabs { css }
import ./player { click_at, color, finish_season, is_turf, open_game, text }
import ./rules/examples { moves_in }

with test_tabs

test "a cottage is offered, built, drawn and undone" {
  tab = open_game()
  expect tab.is_disabled("Undo")
  tab.click("Cottage")
  player.point_at(tab, 3, 2)
  expect text(tab, "#hint")
    == "Build a cottage with 4 beds for 20 coins. It's 1 row back at Blue Lias, over the lower back."
  click_at(tab, 0, 6)
  expect text(tab, "#hint") == "Built a cottage at West Ness." and text(tab, "#coins") == "20 coins"
  expect not is_turf(color(tab, 50.0, 104.0))
  tab.click("Undo")
  expect text(tab, "#coins") == "40 coins" and is_turf(color(tab, 50.0, 104.0))
}

test "pointing says what's there, or what the tool would do" {
  tab = open_game(moves_in("b4"))
  for (tool, stretch, row, hint) in [
    ("Move", 0, 0, "The shore at West Ness has 4 loads of sand."),
    ("Move", 0, 4, "Open ground, with a sea view. It's 1 row back at West Ness."),
    ("Barrier", 4, 0, "Take down the barrier at Black Ven, and let its sand go."),
    ("Steps", 4, 0, "There are steps here already."),
  ] {
    tab.click(tool)
    player.point_at(tab, stretch, row)
    expect text(tab, "#hint") == hint
  }

  expect text(tab, "#coins") == "32 coins"
}

test "a refused click says why, and costs nothing" {
  tab = open_game()
  tab.click("Museum")
  click_at(tab, 0, 1)
  expect text(tab, "#hint") == "The sea has taken that ground."
  click_at(tab, 4, 3)
  expect text(tab, "#hint") == "Something stands there already."
  click_at(tab, 0, 6)
  expect tab.is_disabled("Museum") and text(tab, "#coins") == "16 coins"
  tab.click("Cottage")
  click_at(tab, 1, 6)
  expect text(tab, "#hint") == "The village can't afford that yet."
    and text(tab, "#coins") == "16 coins"
}

test "a threatened cottage is picked up and moved, and can't go back on the crack" {
  tab = open_game()
  player.point_at(tab, 2, 0)
  expect text(tab, "#hint")
    == "Samphire Cottage has 4 beds. It's on the brink at Seal Point, over the right hind paddle. It falls when the season ends!"
  click_at(tab, 2, 0)
  expect text(tab, "#hint") == "Samphire Cottage is on rollers. Choose where it goes."
  click_at(tab, 1, 5)
  expect text(tab, "#hint") == "Moved it to Gull Ledge." and text(tab, "#coins") == "32 coins"
  click_at(tab, 1, 5)
  click_at(tab, 2, 0)
  expect text(tab, "#hint") == "That ground is cracked, and falls when the season ends."
}

test "a building that's picked up is put down by a second click, another tool or the season's end" {
  tab = open_game()
  click_at(tab, 4, 3)
  click_at(tab, 4, 3)
  click_at(tab, 0, 6)
  click_at(tab, 4, 3)
  tab.click("Steps")
  tab.click("Move")
  click_at(tab, 0, 6)
  click_at(tab, 4, 3)
  finish_season(tab)
  click_at(tab, 0, 6)
  expect text(tab, "#hint") == "Open ground. It's 3 rows back at West Ness."
  expect text(tab, "#coins") == "46 coins"
}

test "a double click builds a barrier, and a later click takes it down" {
  tab = open_game()
  tab.click("Barrier")
  player.point_at(tab, 4, 0)
  tab.double_click(css("#coast"))
  expect text(tab, "#hint") == "Built a barrier at Black Ven. It starves Old Nab."
  click_at(tab, 4, 0)
  expect text(tab, "#hint") == "Took down the barrier at Black Ven."
    and text(tab, "#coins") == "32 coins"
}

test "a season that has ended can't be undone" {
  tab = open_game(moves_in("s1"))
  expect tab.is_enabled("Undo")
  finish_season(tab)
  expect tab.is_disabled("Undo")
}

test "the arrow keys and Enter build, and stop at the end of the coast" {
  tab = open_game()
  tab.click("Barrier")
  for _ in 0..8 { tab.press_in(css("#coast"), "right") }
  tab.press("enter")
  expect text(tab, "#hint") == "Built a barrier at East Head. There's no beach beyond it to starve."
}

test "each arrow key goes its own way" {
  tab = open_game()
  tab.click("Cottage")
  for key in ["up", "up", "up", "up", "up", "down", "left", "left", "right"] {
    tab.press_in(css("#coast"), key)
  }

  expect text(tab, "#hint")
    == "Build a cottage with 2 beds for 20 coins. It's 4 rows back at Blue Lias."
}

test "in a narrow window, the arrow keys bring the east end into sight" {
  tab = open_game()
  tab.resize(600, 800)
  for _ in 0..6 { tab.press_in(css("#coast"), "right") }
  gauge = tab.bounding_box(css(".pointed"))
  expect text(tab, ".pointed strong") == "East Head" and gauge.x + gauge.width <= 600.0
}

test "wherever the arrow keys go, the whole of that stretch is in sight" {
  set_time_limit(120s)
  tab = open_game()
  tab.focus(css("#coast"))
  var hidden = List<(Int, Text)>()
  for width in [320, 600] {
    tab.resize(width, 800)
    stage = tab.bounding_box(css("#stage"))
    for key in List.filled(9, "right") + List.filled(9, "left") {
      tab.press(key)
      gauge = tab.bounding_box(css(".pointed"))
      if gauge.x < stage.x - 1.0 or gauge.x + gauge.width > stage.x + stage.width + 1.0 {
        hidden.push((width, text(tab, ".pointed strong")))
      }
    }
  }

  expect Set.of(hidden) == Set()
}

test "trying to move the chapel says that it can't be moved, and costs nothing" {
  tab = open_game(moves_in("r2096 e e e b6 e"), coast: :chapel_bay)
  player.point_at(tab, 6, 3)
  expect text(tab, "#hint")
    == "The chapel has no beds, and can't be moved. It's on the brink at Crab Hole."
  click_at(tab, 6, 3)
  expect text(tab, "#hint.refused") == "The chapel can't be moved."
  click_at(tab, 6, 6)
  expect text(tab, "#hint").starts_with("Open ground.") and text(tab, "#coins") == "63 coins"

  // It doesn't stay in hand, so the next building is picked up at once.
  click_at(tab, 6, 3)
  click_at(tab, 6, 4)
  expect text(tab, "#hint") == "Kittiwake Cottage is on rollers. Choose where it goes."
}

test "a second barrier on Wreckers' Cove is refused until the first is down" {
  tab = open_game(moves_in("b6"), coast: :wreckers_cove)
  tab.click("Barrier")
  click_at(tab, 1, 0)
  expect text(tab, "#hint") == "There's timber for only one barrier. Take the other down first."
  expect text(tab, "#coins") == "32 coins"
  click_at(tab, 6, 0)
  click_at(tab, 1, 0)
  expect text(tab, "#coins") == "24 coins"
}
