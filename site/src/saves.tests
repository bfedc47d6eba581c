import test_tabs { BrowserTab, css, wait }
import ./player { click_at, make_move, open_game, saved_text, slot_of, switch_to, text }
import ./rules/examples { idle, moves_in, one_move_short, win_on, won_at_the_last }

with test_tabs

// These names and this text are in people's browsers, so they mustn't change.
test "the page opens on the coast that was chosen, with that coast's game" {
  tab = open_game(idle(1))
  tab.store(:local, "village.chapel_bay", `{"moves":[{"build_steps":1}]}`)
  tab.store(:local, "village.turning_sands", `{"moves":[{"build_barrier":1}]}`)
  tab.store(:local, "village.wreckers_cove", `{"moves":[{"build_museum":{"stretch":0,"row":6}}]}`)
  expect text(tab, "#coast-name, #coins") == "Fossil Cliffs | 46 coins"
  for (saved, shown) in [
    (`"chapel_bay"`, "Chapel Bay | 34 coins"),
    (`"turning_sands"`, "Turning Sands | 32 coins"),
    (`"wreckers_cove"`, "Wreckers' Cove | 16 coins"),
    (`"atlantis"`, "Fossil Cliffs | 46 coins"),
  ] {
    tab.store(:local, "coast", saved)
    tab.reload()
    expect text(tab, "#coast-name, #coins") == shown
  }
}

test "a move, Undo and New game on one coast leave the other three games as they were" {
  set_time_limit(120s)
  coast = each(Coast.all)
  tab = open_game(coast: coast)
  for any_coast in Coast.all {
    tab.store(:local, slot_of(any_coast), saved_text(moves_in("s1")))
  }

  make_move(tab, :build_barrier(0))
  expect_saves(tab, coast, "s1 b0")
  tab.click("Undo")
  tab.click("End season")
  expect_saves(tab, coast, "s1 e")
  tab.click("New game")
  tab.click("Start again")
  expect_saves(tab, coast, "")
}

fn expect_saves(tab: BrowserTab, played: Coast, moves: Str) {
  for coast in Coast.all {
    expect tab.stored(:local, slot_of(coast))
      == saved_text(moves_in(if coast == played { moves } else { "s1" }))
  }
}

test "a tab that slept through the choice of a coast only catches up, and changes neither game" {
  set_time_limit(120s)
  tab = open_game(moves_in("s1"))
  tab.store(:local, "coast", `"turning_sands"`, is_heard: false)
  tab.store(:local, "village.turning_sands", saved_text(moves_in("r2096 e s1")), is_heard: false)
  expect text(tab, "#coast-name") == "Fossil Cliffs"
  match each("move", "season", "wait", "undo", "new game") {
    "move" => make_move(tab, :build_barrier(0))
    "season" => make_move(tab, :end_season)
    "wait" => tab.click("Wait out the year")
    "undo" => tab.click("Undo")
    else => {
      tab.click("New game")
      tab.click("Start again")
    }
  }

  expect text(tab, "#coast-name, #coins") == "Turning Sands | 36 coins"
  expect tab.stored(:local, "village") == saved_text(moves_in("s1"))
  expect tab.stored(:local, "village.turning_sands") == saved_text(moves_in("r2096 e s1"))
}

test "New game that was asked of one coast doesn't clear another, chosen meanwhile" {
  tab = open_game(idle(1))
  tab.store(:local, "village.chapel_bay", saved_text(idle(2)))
  tab.click("New game")
  tab.store(:local, "coast", `"chapel_bay"`)
  tab.click("Start again")
  expect tab.stored(:local, "village.chapel_bay") == saved_text(idle(2))
  expect tab.stored(:local, "village") == saved_text(idle(1))
}

test "neither a storm nor a building on rollers follows a tab to another coast" {
  tab = open_game()
  tab.click("End season")
  click_at(tab, 4, 3)
  expect text(tab, "#hint").contains("is on rollers")
  tab.store(:local, "coast", `"chapel_bay"`)
  expect text(tab, "#coast-name") == "Chapel Bay"
  click_at(tab, 0, 6)
  wait(4s)
  expect text(tab, "#coins") == "40 coins" and tab.count(css("#news")) == 0
}

test "a damaged save on one coast costs no other its game" {
  tab = open_game(idle(1), coast: :chapel_bay)
  tab.store(:local, "village", `{"moves":[{"build_steps":99}]}`)
  tab.reload()
  expect text(tab, "#date").starts_with("Summer, year 1")
  expect text(tab, "#news p").contains("The storm cracked Blue Lias.")
}

// This puts away the ending, if that's showing.
fn bests_listed(tab: BrowserTab) -> List<Text> {
  if tab.count(css("dialog")) > 0 { tab.click("Look at the coast") }
  tab.click("Coasts")
  listed = tab.texts(css(".best"))
  tab.click("Close")
  listed
}

fn only_on(won: Coast, best: Str) -> List<Text> {
  Coast.all.map(coast => if coast == won { best } else { "Not won yet" })
}

// The last move is made by hand, so that the win happens in this tab.
fn finish(tab: BrowserTab, moves: List<Move>, coast: Coast = :fossil_cliffs) {
  tab.set_reduced_motion(true)
  switch_to(tab, one_move_short(moves), coast: coast)
  make_move(tab, moves[moves.size - 1])
  expect text(tab, "dialog h2") == "The giant is whole"
}

test "an earlier version's win is the best, and outlasts Undo, New game, a reload and a worse win" {
  set_time_limit(120s)
  best = only_on(:fossil_cliffs, "3 stars in 17 seasons")
  tab = open_game(win_on(:fossil_cliffs))
  expect text(tab, "#coast-name, dialog h2") == "Fossil Cliffs | The giant is whole"
  expect bests_listed(tab) == best
  tab.click("Undo")
  expect bests_listed(tab) == best
  tab.click("New game")
  tab.click("Start again")
  tab.reload()
  expect text(tab, "#coins") == "40 coins" and bests_listed(tab) == best
  finish(tab, won_at_the_last())
  expect bests_listed(tab) == best
}

test "a better win replaces the best" {
  set_time_limit(120s)
  tab = open_game()
  finish(tab, won_at_the_last())
  expect bests_listed(tab) == only_on(:fossil_cliffs, "2 stars in 24 seasons")
  finish(tab, win_on(:fossil_cliffs))
  expect bests_listed(tab) == only_on(:fossil_cliffs, "3 stars in 17 seasons")
}

test "a win on a later coast is the best there, and nowhere else" {
  set_time_limit(120s)
  coast = each(Coast.chapel_bay, Coast.turning_sands, Coast.wreckers_cove)
  tab = open_game(coast: coast)
  finish(tab, win_on(coast), coast: coast)
  tab.click("Play again")
  expect bests_listed(tab) == only_on(coast, "3 stars in 19 seasons")
}

// This text is in people's browsers, so it mustn't change.
test "a win is saved as the best before its storm has played out" {
  tab = open_game(one_move_short(win_on(:chapel_bay)), coast: :chapel_bay)
  tab.press("e")
  expect tab.count(css("dialog")) == 0
  expect tab.stored(:local, "bests") == `{"scores":[["chapel_bay",{"stars":3,"seasons":19}]]}`
}

test "a tab that slept through a better win doesn't put its own in that one's place" {
  moves = won_at_the_last()
  tab = open_game(one_move_short(moves))
  tab.store(
    :local,
    "bests",
    `{"scores":[["fossil_cliffs",{"stars":3,"seasons":17}]]}`,
    is_heard: false,
  )
  finish(tab, moves)
  expect bests_listed(tab) == only_on(:fossil_cliffs, "3 stars in 17 seasons")
}

test "a win in a tab of the earlier version counts, though that tab then starts again" {
  tab = open_game(coast: :chapel_bay)
  switch_to(tab, win_on(:fossil_cliffs))
  switch_to(tab, [])
  expect bests_listed(tab) == only_on(:fossil_cliffs, "3 stars in 17 seasons")
}

test "a best that couldn't be saved is saved once there's room" {
  tab = open_game()
  tab.set_storage_full(true)
  switch_to(tab, win_on(:fossil_cliffs))
  tab.set_storage_full(false)
  tab.click("Play again")
  tab.reload()
  expect bests_listed(tab) == only_on(:fossil_cliffs, "3 stars in 17 seasons")
}

test "damaged best results start afresh, and cost no game" {
  tab = open_game(moves_in("r2096 e"))
  tab.store(:local, "bests", `{"scores":[["chapel_bay",{"stars":9,"seasons":19}]]}`)
  tab.reload()
  expect text(tab, "#date strong, #coins") == "Summer, year 1 | 38 coins"
  expect bests_listed(tab) == List.filled(4, "Not won yet")
}
