import test_tabs { css, open_tab, wait }
import ./player { click_at, finish_season, open_game, point_at, save, text }
import ./rules/examples { idle, moves_in, win_on }

with test_tabs

// README.md gives these steps as its example, so keep the two alike.
test "the first two seasons go as README.md shows them" {
  set_time_limit(120s)
  tab = open_game()
  click_at(tab, 2, 0)
  point_at(tab, 9, 6)
  expect text(tab, "#hint") == "Move it here for 8 coins. It's 4 rows back at East Head."
  click_at(tab, 9, 6)
  tab.click("Museum")
  point_at(tab, 0, 6)
  expect text(tab, "#hint") == "Build the museum for 24 coins. It's 3 rows back at West Ness."
  click_at(tab, 0, 6)
  expect text(tab, "#hint") == "Built the museum at West Ness."
  finish_season(tab)
  expect text(tab, "#coins, #goals dd") == "14 coins | 1 of 25 | 4 of 12 | 0"

  tab.click("Steps")
  point_at(tab, 2, 0)
  expect text(tab, "#hint") == "Build steps at Seal Point for 6 coins."
  click_at(tab, 2, 0)
  expect text(tab, "#hint") == "Built steps at Seal Point."
  finish_season(tab)
  expect text(tab, "#date strong, #coins, #goals dd")
    == "Autumn, year 1 | 18 coins | 2 of 25 | 4 of 12 | 0"
}

test "ending a season moves the date on and collects the visitors' coins" {
  tab = open_game()
  expect text(tab, "#date") == "Spring, year 1 24 seasons left"
    and text(tab, "#coins") == "40 coins"
  finish_season(tab)
  expect text(tab, "#date") == "Summer, year 1 23 seasons left"
    and text(tab, "#coins") == "46 coins"
}

test "while one tab plays a storm out, what another does can't spend the turn twice or undo it" {
  set_time_limit(120s)
  tab = open_game(moves_in("c31"))
  other = open_tab("/")
  other.set_frame_rate(2)
  tab.press("e")
  other.press("ctrl+z")
  expect text(other, ".threat").starts_with("Tamarisk Cottage falls")
  click_at(other, 3, 1)
  click_at(other, 0, 6)
  tab.press("e")
  wait(4s)
  for either in [tab, other] {
    expect text(either, "#date").starts_with("Summer, year 1")
      and text(either, "#coins") == "18 coins"
    expect either.count(css(".threat")) == 0
      and text(either, "#goals dd") == "0 of 25 | 4 of 12 | 1"
  }
}

test "a double click on End season spends only one turn" {
  tab = open_game()
  tab.double_click("End season")
  wait(4s)
  expect text(tab, "#date").starts_with("Summer, year 1")
  finish_season(tab)
  expect text(tab, "#date").starts_with("Autumn, year 1")
}

test "the page fits a phone, where two taps move a cottage" {
  tab = open_game()
  tab.resize(390, 800)
  expect not tab.overflows_horizontally(css("html"))
  for y in [287.0, 120.0] {
    tab.finger_down(css("#coast"), 188.0, y)
    tab.finger_up()
    wait(1s)
  }

  expect text(tab, "#hint") == "Moved it to Seal Point." and text(tab, "#coins") == "32 coins"
}

test "a building that's held in one tab can be moved away in another" {
  tab = open_game()
  click_at(tab, 2, 0)
  save(tab, moves_in("r2006"))
  click_at(tab, 5, 5)
  expect text(tab, "#hint") == "Open ground. It's 4 rows back at Old Nab."
    and text(tab, "#coins") == "32 coins"
}

test "random clicks and keys break nothing" {
  set_time_limit(180s)
  open_game(idle(2)).run_random_steps(30)
}

test "random clicks and keys break nothing on a coast with every rule" {
  set_time_limit(180s)
  open_game(idle(2), coast: :wreckers_cove).run_random_steps(30)
}

test "a whole game can be won by hand" {
  set_time_limit(300s)
  tab = open_game()
  tab.set_reduced_motion(true)
  for move in win_on(:fossil_cliffs) { player.make_move(tab, move) }
  expect text(tab, "dialog h2") == "The giant is whole" and text(tab, "#coins") == "18 coins"
}
