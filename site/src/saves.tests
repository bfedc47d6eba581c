import test_tabs { BrowserTab, css, wait }
import ./player { click_at, make_move, open_game, saved_text, slot_of, text }
import ./rules/examples { idle, moves_in }

with test_tabs

// These names and this text are in people's browsers, so they mustn't change.
test "the page opens on the coast that was chosen, with that coast's game" {
  tab = open_game(idle(1))
  tab.store(:local, "village.chapel_bay", `{"moves":[{"build_steps":1}]}`)
  tab.store(:local, "village.turning_sands", `{"moves":[{"build_barrier":1}]}`)
  tab.store(:local, "village.wreckers_cove", `{"moves":[{"build_museum":{"stretch":0,"row":6}}]}`)
  expect text(tab, "#coast-name, #coins") == "Fossil Cliffs | 46 coins"
  for (saved, shown) in [
    (`"chapel_bay"`, "Chapel Bay | 34 coins"),
    (`"turning_sands"`, "Turning Sands | 32 coins"),
    (`"wreckers_cove"`, "Wreckers' Cove | 16 coins"),
    (`"atlantis"`, "Fossil Cliffs | 46 coins"),
  ] {
    tab.store(:local, "coast", saved)
    tab.reload()
    expect text(tab, "#coast-name, #coins") == shown
  }
}

test "a move, Undo and New game on one coast leave the other three games as they were" {
  set_time_limit(120s)
  coast = each(Coast.all)
  tab = open_game(coast: coast)
  for any_coast in Coast.all {
    tab.store(:local, slot_of(any_coast), saved_text(moves_in("s1")))
  }

  make_move(tab, :build_barrier(0))
  expect_saves(tab, coast, "s1 b0")
  tab.click("Undo")
  tab.click("End season")
  expect_saves(tab, coast, "s1 e")
  tab.click("New game")
  tab.click("Start again")
  expect_saves(tab, coast, "")
}

fn expect_saves(tab: BrowserTab, played: Coast, moves: Str) {
  for coast in Coast.all {
    expect tab.stored(:local, slot_of(coast))
      == saved_text(moves_in(if coast == played { moves } else { "s1" }))
  }
}

test "a tab that slept through the choice of a coast only catches up, and changes neither game" {
  set_time_limit(120s)
  tab = open_game(moves_in("s1"))
  tab.store(:local, "coast", `"turning_sands"`, is_heard: false)
  tab.store(:local, "village.turning_sands", saved_text(moves_in("r2096 e s1")), is_heard: false)
  expect text(tab, "#coast-name") == "Fossil Cliffs"
  match each("move", "season", "undo", "new game") {
    "move" => make_move(tab, :build_barrier(0))
    "season" => make_move(tab, :end_season)
    "undo" => tab.click("Undo")
    else => {
      tab.click("New game")
      tab.click("Start again")
    }
  }

  expect text(tab, "#coast-name, #coins") == "Turning Sands | 36 coins"
  expect tab.stored(:local, "village") == saved_text(moves_in("s1"))
  expect tab.stored(:local, "village.turning_sands") == saved_text(moves_in("r2096 e s1"))
}

test "New game that was asked of one coast doesn't clear another, chosen meanwhile" {
  tab = open_game(idle(1))
  tab.store(:local, "village.chapel_bay", saved_text(idle(2)))
  tab.click("New game")
  tab.store(:local, "coast", `"chapel_bay"`)
  tab.click("Start again")
  expect tab.stored(:local, "village.chapel_bay") == saved_text(idle(2))
  expect tab.stored(:local, "village") == saved_text(idle(1))
}

test "neither a storm nor a building on rollers follows a tab to another coast" {
  tab = open_game()
  tab.click("End season")
  click_at(tab, 4, 3)
  expect text(tab, "#hint").contains("is on rollers")
  tab.store(:local, "coast", `"chapel_bay"`)
  expect text(tab, "#coast-name") == "Chapel Bay"
  click_at(tab, 0, 6)
  wait(4s)
  expect text(tab, "#coins") == "40 coins" and tab.count(css("#news")) == 0
}

test "a damaged save on one coast costs no other its game" {
  tab = open_game(idle(1), coast: :chapel_bay)
  tab.store(:local, "village", `{"moves":[{"build_steps":99}]}`)
  tab.reload()
  expect text(tab, "#date").starts_with("Summer, year 1")
  expect text(tab, "#news p").contains("The storm cracked Blue Lias.")
}
