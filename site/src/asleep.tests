// A tab that's frozen, or kept for the Back button, doesn't hear what another tab saves.
import test_tabs { BrowserTab, css, wait }
import ./player {
  bests_listed, choose_coast, expect_second_spring, finish_season, make_move, only_on, open_game,
  save, saved_text, switch_to, text, wait_out_the_year, win_by_hand,
}
import ./rules/coasts { Coast }
import ./rules/examples { at, idle, moves_in, one_move_short, win_on, won_at_the_last }
import ./rules/game { Move }

with test_tabs

// Another tab saves this game while this one sleeps.
fn miss(tab: BrowserTab, moves: List<Move>, coast: Coast = :fossil_cliffs) {
  save(tab, moves, coast: coast, is_heard: false)
}

fn miss_choice_of(tab: BrowserTab, coast: Coast) {
  tab.store(:local, "coast", `"` + coast.name + `"`, is_heard: false)
}

test "a tab that slept through a season can't end the next one, whose warning it never showed" {
  moves = moves_in("r2031")
  tab = open_game(moves)
  miss(tab, moves + idle(1))
  expect tab.count(css(".threat")) == 0
  finish_season(tab)
  expect text(tab, "#goals dd") == "0 of 25 | 4 of 12 | 0"
  expect text(tab, ".threat").starts_with("Samphire Cottage falls")
}

test "in a tab that slept, a double click or a double tap on End season only catches up" {
  tab = open_game(moves_in("r2031"))
  miss(tab, moves_in("r2031 e"))
  if each(false, true) {
    for _ in 0..2 { tab.tap("End season") }
  } else {
    tab.double_click("End season")
  }

  wait(4s)
  expect text(tab, "#date strong, #coins") == "Summer, year 1 | 38 coins"
  expect text(tab, "#alarm, #goals dd")
    == "1 building will fall this season | 0 of 25 | 4 of 12 | 0"
  finish_season(tab)
  expect text(tab, "#date strong, #coins") == "Autumn, year 1 | 45 coins"
  expect text(tab, "#news p").starts_with("Samphire Cottage fell into the sea.")
}

test "in a tab that slept, a press or a double click only catches up, and the next one waits" {
  tab = open_game(moves_in("r2096"))
  miss(tab, moves_in("r2096 e"))
  if each(false, true) {
    tab.double_click("Wait out the year")
  } else {
    tab.click("Wait out the year")
  }

  wait(4s)
  expect text(tab, "#date strong, #news h2") == "Summer, year 1 | Last season"
  wait_out_the_year(tab)
  expect_second_spring(tab)
  expect text(tab, "#news h2") == "Last 3 seasons"
}

test "a tab that slept through the move that endangered the chapel can't end the season" {
  tab = open_game(moves_in("r2096 e e e b6"), coast: :chapel_bay)
  miss(tab, moves_in("r2096 e e e"), coast: :chapel_bay)
  finish_season(tab)
  expect text(tab, "#date strong") == "Winter, year 1"
  expect text(tab, "#notice") == "This season's storm will crack the ground under the chapel."
}

test "Play again in a tab that slept doesn't wipe the game that another has begun" {
  tab = open_game(win_on(:fossil_cliffs))
  miss(tab, idle(3))
  tab.click("Play again")
  expect text(tab, "#date").starts_with("Winter, year 1")
}

test "a tab that slept shows the coast that it chooses as that game now stands" {
  tab = open_game()
  miss(tab, moves_in("s1"), coast: :chapel_bay)
  choose_coast(tab, :chapel_bay)
  expect text(tab, "#coins") == "34 coins"
}

test "a tab that slept through a better win doesn't put its own in that one's place" {
  moves = won_at_the_last()
  tab = open_game(one_move_short(moves))
  tab.store(
    :local,
    "bests",
    `{"scores":[["fossil_cliffs",{"stars":3,"seasons":17}]]}`,
    is_heard: false,
  )
  win_by_hand(tab, moves)
  expect bests_listed(tab) == only_on(:fossil_cliffs, "3 stars in 17 seasons")
}

// Each way that the page has of changing a game.
type Change = move(Move) | wait | undo | new_game

const changes: List<Change> = [
  :move(:relocate(at(4, 3), at(4, 6))),
  :move(:build_barrier(7)),
  :move(:remove_barrier(1)),
  :move(:build_steps(8)),
  :move(:build_cottage(at(0, 6))),
  :move(:build_museum(at(0, 6))),
  :move(:end_season),
  :wait,
  :undo,
  :new_game,
]

fn make_change(tab: BrowserTab, change: Change) {
  match change {
    :move(move) => make_move(tab, move)
    :wait => tab.click("Wait out the year")
    :undo => tab.click("Undo")
    :new_game => {
      tab.click("New game")
      tab.click("Start again")
    }
  }
}

// Every change is allowed in both games, which have as many moves as each other.
test "a tab only changes the game that it's showing, and catches up if that's out of date" {
  set_time_limit(180s)
  seen = moves_in("s0 b1")
  newer = moves_in("e b1")
  tab = open_game()
  tab.set_reduced_motion(true)
  var blind = List<Change>()
  for change in changes {
    switch_to(tab, seen)
    miss(tab, newer)
    make_change(tab, change)
    wait(1s)
    if tab.stored(:local, "village") != saved_text(newer) {
      blind.push(change)
      continue
    }

    expect text(tab, "#date").starts_with("Summer, year 1") and text(tab, "#coins") == "38 coins"
    make_change(tab, change)
    wait(1s)
    expect tab.stored(:local, "village") != saved_text(newer)
  }

  expect blind == []
}

test "a tab that slept through the choice of a coast only catches up, and changes neither game" {
  set_time_limit(120s)
  tab = open_game(moves_in("s1"))
  miss_choice_of(tab, :turning_sands)
  miss(tab, moves_in("r2096 e s1"), coast: :turning_sands)
  expect text(tab, "#coast-name") == "Fossil Cliffs"
  make_change(
    tab,
    each(Change.move(:build_barrier(0)), :move(:end_season), :wait, :undo, :new_game),
  )
  expect text(tab, "#coast-name, #coins") == "Turning Sands | 36 coins"
  expect tab.stored(:local, "village") == saved_text(moves_in("s1"))
  expect tab.stored(:local, "village.turning_sands") == saved_text(moves_in("r2096 e s1"))
}

table Button | label: Str          | shortcut: Str {
  end_season | "End season"        | "e"
  wait       | "Wait out the year" | "w"
}

type Means = click | tap | enter | space | shortcut

// What another tab did while this one slept.
type Missed = nothing | season | undo | coast

fn press(tab: BrowserTab, button: Button, means: Means) {
  match means {
    :click => tab.click(button.label)
    :tap => tab.tap(button.label)
    :enter | :space => tab.press_in(button.label, means.name)
    :shortcut => tab.press(button.shortcut)
  }
}

// Leaves the tab showing no warning. What it missed, or else its next season, puts a home on a
// crack.
fn sleep_through(tab: BrowserTab, missed: Missed) {
  tab.store(:local, "coast", none)
  switch_to(tab, [], coast: :chapel_bay)
  switch_to(tab, moves_in("r2031"))
  expect tab.count(css("#alarm")) == 0
  match missed {
    :nothing => {}
    :season => miss(tab, moves_in("r2031 e"))
    :undo => miss(tab, [])
    :coast => miss_choice_of(tab, :chapel_bay)
  }
}

// With its motion reduced, the page is soonest ready for a second press.
test "however two presses in half a second are made, they leave a turn to answer a new warning" {
  set_time_limit(180s)
  missed = each(Missed.all)
  tab = open_game()
  tab.set_reduced_motion(true)
  for means in Means.all {
    for first in Button.all {
      for second in Button.all {
        sleep_through(tab, missed)
        press(tab, first, means)
        wait(500ms)
        press(tab, second, means)
        wait(1s)
        expect text(tab, ".threat").starts_with("Samphire Cottage falls")
        press(tab, second, means)
        wait(1s)
        expect text(tab, "#news").contains("Samphire Cottage fell into the sea.")
      }
    }
  }
}
