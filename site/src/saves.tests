// What the browser keeps: each coast's game, the choice of a coast, and the best results.
import test_tabs { BrowserTab, css, open_tab, wait }
import ./player {
  bests_listed, click_at, finish_season, make_move, only_on, open_game, save, saved_text, slot_of,
  switch_to, text, win_by_hand,
}
import ./rules/examples { at, idle, moves_in, one_move_short, win_on, won_at_the_last }

with test_tabs

test "the game is still there after a reload, and two tabs play the same one" {
  set_time_limit(120s)
  tab = open_game()
  other = open_tab("/")
  other.set_frame_rate(2)
  finish_season(tab)
  finish_season(other)
  tab.reload()
  expect text(tab, "#date") == "Autumn, year 1 22 seasons left"
  expect text(other, "#coins") == text(tab, "#coins")
}

test "a reload in the middle of a storm loses nothing" {
  tab = open_game()
  tab.click("End season")
  wait(1s)
  tab.reload()
  expect text(tab, "#date").starts_with("Summer, year 1") and text(tab, "#coins") == "46 coins"
}

test "a saved move that breaks the rules is passed over" {
  tab = open_game(moves_in("b1 b1 x5"))
  expect text(tab, "#coins") == "32 coins"
}

test "a save that can't be read starts a new game" {
  tab = open_game()
  tab.store(:local, "village", `{"moves":[{"build_steps":99}]}`)
  tab.reload()
  finish_season(tab)
  expect text(tab, "#coins") == "46 coins"
}

test "the game goes on when the browser can't save it" {
  tab = open_game()
  tab.set_storage_full(true)
  tab.click("Steps")
  click_at(tab, 0, 0)
  click_at(tab, 7, 0)
  expect text(tab, "#coins") == "28 coins"
}

// This text has each kind of move, as the page saves it. If this fails after a change to the rules
// or the format, then that change would rewrite the games that people have in progress.
test "a game that was saved earlier opens as it was left" {
  tab = open_game()
  tab.store(
    :local,
    "village",
    `{"moves":[{"relocate":[{"stretch":2,"row":0},{"stretch":9,"row":6}]},{"build_barrier":4},`
      + `"end_season",{"build_museum":{"stretch":6,"row":3}},{"remove_barrier":4},"end_season",`
      + `{"build_steps":1},"end_season","end_season",{"build_cottage":{"stretch":0,"row":6}}]}`,
  )

  tab.reload()
  expect text(tab, "#date").starts_with("Spring, year 2") and text(tab, "#coins") == "5 coins"
  expect text(tab, "#goals dd") == "3 of 25 | 5 of 12 | 0"
}

// An earlier version wrote this, and called it a win.
const won_on_a_crack =
  `{"moves":[{"relocate":[{"stretch":2,"row":0},{"stretch":9,"row":6}]},"end_season",`
    + `{"build_museum":{"stretch":6,"row":3}},"end_season",{"build_steps":1},"end_season",`
    + `"end_season",{"build_steps":3},"end_season",`
    + `{"relocate":[{"stretch":4,"row":3},{"stretch":4,"row":6}]},{"build_steps":5},"end_season",`
    + `{"build_barrier":4},{"build_barrier":8},"end_season",{"build_barrier":0},"end_season",`
    + `{"remove_barrier":8},{"build_steps":4},{"build_steps":8},"end_season",{"remove_barrier":0},`
    + `{"remove_barrier":4},{"build_steps":0},"end_season",{"build_cottage":{"stretch":1,"row":5}},`
    + `"end_season",{"build_barrier":1},{"build_barrier":4},"end_season",{"remove_barrier":4},`
    + `{"build_cottage":{"stretch":7,"row":4}},"end_season",`
    + `{"build_cottage":{"stretch":9,"row":5}},"end_season",{"remove_barrier":1},`
    + `{"build_barrier":7},{"build_cottage":{"stretch":5,"row":6}},"end_season",`
    + `{"remove_barrier":7},{"build_cottage":{"stretch":4,"row":5}},"end_season",{"build_steps":1},`
    + `{"build_steps":7},{"build_cottage":{"stretch":8,"row":5}},`
    + `{"relocate":[{"stretch":4,"row":6},{"stretch":0,"row":5}]},"end_season",`
    + `{"build_cottage":{"stretch":7,"row":5}},{"build_cottage":{"stretch":3,"row":6}}]}`

test "a saved game that was won on a crack opens at that turn, and one move wins it" {
  tab = open_game()
  tab.store(:local, "village", won_on_a_crack)
  tab.reload()
  expect text(tab, "#date").starts_with("Summer, year 5") and text(tab, "#coins") == "12 coins"
  expect text(tab, "#goals dd") == "25 of 25 | 12 of 12 | 0" and tab.count(css("dialog")) == 0
  expect text(tab, ".threat") == "Thrift Cottage falls when this season ends, unless you move it."
  expect text(tab, "#advice") == "Move what's on cracked ground, and the game is won."

  make_move(tab, :relocate(at(0, 5), at(4, 6)))
  expect text(tab, "dialog h2") == "The giant is whole" and tab.count(css(".earned")) == 3
  expect text(tab, "#coins") == "4 coins"
}

// These names and this text are in people's browsers, so they mustn't change.
test "the page opens on the coast that was chosen, with that coast's game" {
  tab = open_game(idle(1))
  tab.store(:local, "village.chapel_bay", `{"moves":[{"build_steps":1}]}`)
  tab.store(:local, "village.turning_sands", `{"moves":[{"build_barrier":1}]}`)
  tab.store(:local, "village.wreckers_cove", `{"moves":[{"build_museum":{"stretch":0,"row":6}}]}`)
  expect text(tab, "#coast-name, #coins") == "Fossil Cliffs | 46 coins"
  for (saved, shown) in [
    (`"chapel_bay"`, "Chapel Bay | 34 coins"),
    (`"turning_sands"`, "Turning Sands | 32 coins"),
    (`"wreckers_cove"`, "Wreckers' Cove | 16 coins"),
    (`"atlantis"`, "Fossil Cliffs | 46 coins"),
  ] {
    tab.store(:local, "coast", saved)
    tab.reload()
    expect text(tab, "#coast-name, #coins") == shown
  }
}

test "a move, Undo and New game on one coast leave the other three games as they were" {
  set_time_limit(120s)
  coast = each(Coast.all)
  tab = open_game(coast: coast)
  for any_coast in Coast.all { save(tab, moves_in("s1"), coast: any_coast) }

  make_move(tab, :build_barrier(0))
  expect_saves(tab, coast, "s1 b0")
  tab.click("Undo")
  tab.click("End season")
  expect_saves(tab, coast, "s1 e")
  tab.click("New game")
  tab.click("Start again")
  expect_saves(tab, coast, "")
}

fn expect_saves(tab: BrowserTab, played: Coast, moves: Str) {
  for coast in Coast.all {
    expect tab.stored(:local, slot_of(coast))
      == saved_text(moves_in(if coast == played { moves } else { "s1" }))
  }
}

test "New game that was asked of one coast doesn't clear another, chosen meanwhile" {
  tab = open_game(idle(1))
  save(tab, idle(2), coast: :chapel_bay)
  tab.click("New game")
  tab.store(:local, "coast", `"chapel_bay"`)
  tab.click("Start again")
  expect tab.stored(:local, "village.chapel_bay") == saved_text(idle(2))
  expect tab.stored(:local, "village") == saved_text(idle(1))
}

test "neither a storm nor a building on rollers follows a tab to another coast" {
  tab = open_game()
  tab.click("End season")
  click_at(tab, 4, 3)
  expect text(tab, "#hint").contains("is on rollers")
  tab.store(:local, "coast", `"chapel_bay"`)
  expect text(tab, "#coast-name") == "Chapel Bay"
  click_at(tab, 0, 6)
  wait(4s)
  expect text(tab, "#coins") == "40 coins" and tab.count(css("#news")) == 0
}

test "a damaged save on one coast costs no other its game" {
  tab = open_game(idle(1), coast: :chapel_bay)
  tab.store(:local, "village", `{"moves":[{"build_steps":99}]}`)
  tab.reload()
  expect text(tab, "#date").starts_with("Summer, year 1")
  expect text(tab, "#news p").contains("The storm cracked Blue Lias.")
}

test "an earlier version's win is the best, and outlasts Undo, New game, a reload and a worse win" {
  set_time_limit(120s)
  best = only_on(:fossil_cliffs, "3 stars in 17 seasons")
  tab = open_game(win_on(:fossil_cliffs))
  expect text(tab, "#coast-name, dialog h2") == "Fossil Cliffs | The giant is whole"
  expect bests_listed(tab) == best
  tab.click("Undo")
  expect bests_listed(tab) == best
  tab.click("New game")
  tab.click("Start again")
  tab.reload()
  expect text(tab, "#coins") == "40 coins" and bests_listed(tab) == best
  win_by_hand(tab, won_at_the_last())
  expect bests_listed(tab) == best
}

test "a better win replaces the best" {
  set_time_limit(120s)
  tab = open_game()
  win_by_hand(tab, won_at_the_last())
  expect bests_listed(tab) == only_on(:fossil_cliffs, "2 stars in 24 seasons")
  win_by_hand(tab, win_on(:fossil_cliffs))
  expect bests_listed(tab) == only_on(:fossil_cliffs, "3 stars in 17 seasons")
}

test "a win on a later coast is the best there, and nowhere else" {
  set_time_limit(120s)
  coast = each(Coast.chapel_bay, Coast.turning_sands, Coast.wreckers_cove)
  tab = open_game(coast: coast)
  win_by_hand(tab, win_on(coast), coast: coast)
  tab.click("Play again")
  expect bests_listed(tab) == only_on(coast, "3 stars in 19 seasons")
}

// This text is in people's browsers, so it mustn't change.
test "a win is saved as the best before its storm has played out" {
  tab = open_game(one_move_short(win_on(:chapel_bay)), coast: :chapel_bay)
  tab.press("e")
  expect tab.count(css("dialog")) == 0
  expect tab.stored(:local, "bests") == `{"scores":[["chapel_bay",{"stars":3,"seasons":19}]]}`
}

test "a win in a tab of the earlier version counts, though that tab then starts again" {
  tab = open_game(coast: :chapel_bay)
  switch_to(tab, win_on(:fossil_cliffs))
  switch_to(tab, [])
  expect bests_listed(tab) == only_on(:fossil_cliffs, "3 stars in 17 seasons")
}

test "a best that couldn't be saved is saved once there's room" {
  tab = open_game()
  tab.set_storage_full(true)
  switch_to(tab, win_on(:fossil_cliffs))
  tab.set_storage_full(false)
  tab.click("Play again")
  tab.reload()
  expect bests_listed(tab) == only_on(:fossil_cliffs, "3 stars in 17 seasons")
}

test "damaged best results start afresh, and cost no game" {
  tab = open_game(moves_in("r2096 e"))
  tab.store(:local, "bests", `{"scores":[["chapel_bay",{"stars":9,"seasons":19}]]}`)
  tab.reload()
  expect text(tab, "#date strong, #coins") == "Summer, year 1 | 38 coins"
  expect bests_listed(tab) == List.filled(4, "Not won yet")
}
