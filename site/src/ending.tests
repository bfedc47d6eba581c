import test_tabs { css }
import ./player { arrow_heads, click_at, color, finish_season, is_turf, open_game, switch_to, text }
import ./rules/examples {
  crowded_and_out_of_time, crowded_moves, game_after, idle, moves_in, nearly_won, one_move_short,
  two_bones_short, win_on,
}

with test_tabs

test "the twelfth home wins, and playing again starts afresh" {
  tab = open_game(one_move_short(win_on(:fossil_cliffs)))
  expect tab.count(css("dialog")) == 0 and text(tab, "#goals dd") == "25 of 25 | 11 of 12 | 0"
  tab.click("Cottage")
  click_at(tab, 3, 6)
  expect text(tab, "dialog h2") == "The giant is whole"
  expect text(tab, "dialog p")
    == "Every bone is in its place after 17 seasons, and 12 chimneys are smoking on the cliff."
  expect tab.count(css(".earned")) == 3
    and tab.count(css("dialog path[data-place=collected]")) == 25
  tab.click("Play again")
  expect tab.count(css("dialog")) == 0 and text(tab, "#goals dd") == "0 of 25 | 4 of 12 | 0"
}

test "a slow win misses a star" {
  tab = open_game(one_move_short(win_on(:fossil_cliffs)) + moves_in("e e e e c26"))
  expect text(tab, "dialog .earned").contains("The whole skeleton")
  expect text(tab, "dialog li:not(.earned)").contains("Within 20 seasons")
}

test "a win that lost a home misses that star alone" {
  tab = open_game(nearly_won() + moves_in("c05 e e c75 c36"))
  expect text(tab, "dialog li") == "The whole skeleton | Missed: No home lost | Within 20 seasons"
}

test "the third lost home ends the game, and nothing more can be built" {
  tab = open_game(moves_in("c31 e e e e e"))
  finish_season(tab)
  expect text(tab, "dialog p")
    == "With 3 homes lost to the sea, nobody dares to stay. They had collected 0 of the 25 bones."
  tab.click("Look at the coast")
  tab.click("Barrier")
  click_at(tab, 1, 0)
  expect text(tab, "#hint") == "This village's story is over." and tab.is_disabled("End season")
  tab.click("New game")
  expect text(tab, "#coins") == "40 coins"
}

test "the chapel's fall is warned of with no advice, and ends the game with no result" {
  tab = open_game(moves_in("r2096 e e e e"), coast: :chapel_bay)
  expect text(tab, "#coins") == "71 coins" and tab.count(css("#advice")) == 0
  expect text(tab, ".threat") == "The chapel falls when this season ends. It can't be moved."
  expect text(tab, ".track p") == "1 building will fall this season"
  finish_season(tab)
  expect text(tab, "#coins, dialog h2") == "73 coins | The chapel has fallen"
  expect text(tab, "dialog p")
    == "The sea has taken the chapel, and the village has lost heart. They had collected 0 of the 25 bones."
  expect text(tab, "#goals dd") == "0 of 25 | 4 of 12 | 0"
  tab.click(css("dialog button", text: "Coasts"))
  expect tab.texts(css(".best"))[1] == "Not won yet"
}

test "time runs out after the sixth winter" {
  tab = open_game(moves_in("r4346") + idle(24))
  expect text(tab, "dialog p")
    == "The village has 0 of the 25 bones, and 2 of the 12 homes that it hoped for. It has no museum."
  expect text(tab, "#date") == "Winter, year 6 0 seasons left"
}

test "a game that can't be won may have all in hand, and stays in its last winter once it's over" {
  set_time_limit(120s)
  tab = open_game(coast: :turning_sands)
  tab.set_reduced_motion(true)
  spring_turf = color(tab, 205.0, 100.0)
  switch_to(tab, idle(3), coast: :turning_sands)
  winter_turf = color(tab, 205.0, 100.0)
  expect is_turf(winter_turf) and winter_turf != spring_turf

  switch_to(tab, two_bones_short(), coast: :turning_sands)
  expect text(tab, "#date, #coins, #goals dd")
    .starts_with("Winter, year 6 1 season left | 199 coins | 23 of 25 | 12 of 12")
  expect text(tab, "#advice") == "All is in hand. End the season when you're ready."
  finish_season(tab)
  expect text(tab, "#date strong, #coins, dialog h2")
    == "Winter, year 6 | 230 coins | Six years have gone by"
  expect color(tab, 205.0, 100.0) == winter_turf and arrow_heads(tab) == [true, false]
}

test "a game in progress is only thrown away after asking" {
  tab = open_game(idle(1))
  tab.click("New game")
  tab.press("escape")
  expect text(tab, "#coins") == "46 coins"
  tab.click("New game")
  tab.click("Start again")
  expect text(tab, "#coins") == "40 coins" and tab.is_disabled("New game")
}

test "a village that runs out of time with homes to spare is told that it had enough" {
  game = game_after(crowded_and_out_of_time())
  expect story(game, :out_of_time)
    == "The village has 23 of the 25 bones, and the 12 homes that it hoped for."
}

test "no ending gives a part that's more than its whole, whatever the village's size" {
  moves = crowded_moves()
  for played in 0..=moves.size {
    for ending in Ending.all {
      words = story(game_after(moves[..played]), ending).words().list()
      for i in 3..words.size {
        if words[i - 3].to_int() is some(part) and words[i].to_int() is some(whole) {
          expect words[i - 2] != "of" or part <= whole
        }
      }
    }
  }
}
