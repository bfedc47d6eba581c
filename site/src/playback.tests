import test_tabs
import ./player { click_at, color, is_sand, open_game, text }
import ./rules/examples { idle }

with test_tabs

test "with reduced motion the cliff falls at once" {
  tab = open_game()
  tab.set_reduced_motion(true)
  tab.click("End season")
  expect is_sand(color(tab, 250.0, 455.0))
}

test "the figures wait for the storm, and building during it cuts it short" {
  tab = open_game()
  tab.click("Barrier")
  tab.click("End season")
  expect text(tab, "#date").starts_with("Spring, year 1") and text(tab, "#coins") == "40 coins"
  click_at(tab, 6, 0)
  expect text(tab, "#date").starts_with("Summer, year 1") and text(tab, "#coins") == "38 coins"
}

test "New game during a storm cuts it short" {
  tab = open_game(idle(1))
  tab.click("End season")
  tab.click("New game")
  expect text(tab, "#date strong") == "Summer, year 1"
  tab.click("Start again")
  expect text(tab, "#date strong, #coins") == "Spring, year 1 | 40 coins"
}
