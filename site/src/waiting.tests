import ./rules/coasts { Coast }
import ./rules/examples { chapel_bay_all_but_won, game_after, moves_in }

fn length_of_wait(moves: Str, coast: Coast = :fossil_cliffs) -> Size {
  seasons_to_end(game_after(moves_in(moves), coast: coast)).size
}

test "a wait goes up to the next spring, from any season" {
  expect ["r2096", "r2096 e", "r2096 e e", "r2096 e e e"].map(it => length_of_wait(it))
    == [4, 3, 2, 1]
}

test "a wait ends with the game" {
  expect seasons_to_end(game_after(chapel_bay_all_but_won(), coast: :chapel_bay)).size == 2
}

// The first storm cracks (3, 1).
test "a wait stops when a cottage or the museum comes to be on a crack" {
  expect length_of_wait("r2031") == 1 and length_of_wait("r2096 m31") == 1
  expect length_of_wait("r2096 c41") == 3
}

test "a warning that's showing at the press doesn't hold the wait up" {
  expect length_of_wait("") == 4 and length_of_wait("r2031 e") == 3
}

test "a wait stops at the chapel's notice" {
  expect length_of_wait("r2096", coast: :chapel_bay) == 3
  expect length_of_wait("r2096 e e e", coast: :chapel_bay) == 1
}

test "a wait that begins under the notice stops at the warning of the chapel's fall" {
  expect length_of_wait("r2096 b0 e e e e x0 b5", coast: :chapel_bay) == 1
}
