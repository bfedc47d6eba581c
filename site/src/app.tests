import test_tabs { open_tab }
import ./player { finish_season, open_game, text }

with test_tabs

test "ending a season moves the date on and collects the visitors' coins" {
  tab = open_game()
  expect text(tab, "#date") == "Spring, year 1 24 seasons left"
    and text(tab, "#coins") == "40 coins"
  finish_season(tab)
  expect text(tab, "#date") == "Summer, year 1 23 seasons left"
    and text(tab, "#coins") == "46 coins"
}

test "the game is still there after a reload, and two tabs play the same one" {
  tab = open_game()
  other = open_tab("/")
  other.set_frame_rate(2)
  finish_season(tab)
  finish_season(other)
  tab.reload()
  expect text(tab, "#date") == "Autumn, year 1 22 seasons left"
  expect text(other, "#coins") == text(tab, "#coins")
}

test "a saved move that breaks the rules is passed over" {
  tab = open_game([:build_barrier(1), :build_barrier(1), :remove_barrier(5)])
  expect text(tab, "#coins") == "32 coins"
}

test "a save that can't be read starts a new game" {
  tab = open_game()
  tab.store(:local, "village", `{"moves":[{"build_steps":99}]}`)
  tab.reload()
  finish_season(tab)
  expect text(tab, "#coins") == "46 coins"
}
