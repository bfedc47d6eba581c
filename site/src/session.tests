import test_tabs { BrowserTab, css, wait }
import ./player { make_move, open_game, saved_text, switch_to, text }
import ./rules/examples { at, moves_in }
import ./rules/game { Move }

with test_tabs

// Each way that the page has of changing a game.
type Change = move(Move) | wait | undo | new_game

const changes: List<Change> = [
  :move(:relocate(at(4, 3), at(4, 6))),
  :move(:build_barrier(7)),
  :move(:remove_barrier(1)),
  :move(:build_steps(8)),
  :move(:build_cottage(at(0, 6))),
  :move(:build_museum(at(0, 6))),
  :move(:end_season),
  :wait,
  :undo,
  :new_game,
]

fn make_change(tab: BrowserTab, change: Change) {
  match change {
    :move(move) => make_move(tab, move)
    :wait => tab.click("Wait out the year")
    :undo => tab.click("Undo")
    :new_game => {
      tab.click("New game")
      tab.click("Start again")
    }
  }

  wait(1s)
}

// Every change is allowed in both games, which have as many moves as each other.
test "a tab only changes the game that it's showing, and catches up if that's out of date" {
  set_time_limit(180s)
  seen = moves_in("s0 b1")
  newer = moves_in("e b1")
  tab = open_game()
  tab.set_reduced_motion(true)
  var blind = List<Change>()
  for change in changes {
    switch_to(tab, seen)
    tab.store(:local, "village", saved_text(newer), is_heard: false)
    make_change(tab, change)
    if tab.stored(:local, "village") != saved_text(newer) {
      blind.push(change)
      continue
    }

    expect text(tab, "#date").starts_with("Summer, year 1") and text(tab, "#coins") == "38 coins"
    make_change(tab, change)
    expect tab.stored(:local, "village") != saved_text(newer)
  }

  expect blind == []
}

table Button | label: Str          | shortcut: Str {
  end_season | "End season"        | "e"
  wait       | "Wait out the year" | "w"
}

type Means = click | tap | enter | space | shortcut

// What another tab did while this one slept.
type Missed = nothing | season | undo | coast

fn press(tab: BrowserTab, button: Button, means: Means) {
  match means {
    :click => tab.click(button.label)
    :tap => tab.tap(button.label)
    :enter | :space => tab.press_in(button.label, means.name)
    :shortcut => tab.press(button.shortcut)
  }
}

// Leaves the tab showing no warning. What it missed, or else its next season, puts a home on a
// crack.
fn sleep_through(tab: BrowserTab, missed: Missed) {
  tab.store(:local, "coast", none)
  switch_to(tab, [], coast: :chapel_bay)
  switch_to(tab, moves_in("r2031"))
  expect tab.count(css("#alarm")) == 0
  match missed {
    :nothing => {}
    :season => tab.store(:local, "village", saved_text(moves_in("r2031 e")), is_heard: false)
    :undo => tab.store(:local, "village", saved_text([]), is_heard: false)
    :coast => tab.store(:local, "coast", `"chapel_bay"`, is_heard: false)
  }
}

// With its motion reduced, the page is soonest ready for a second press.
test "however two presses in half a second are made, they leave a turn to answer a new warning" {
  set_time_limit(180s)
  missed = each(Missed.all)
  tab = open_game()
  tab.set_reduced_motion(true)
  for means in Means.all {
    for first in Button.all {
      for second in Button.all {
        sleep_through(tab, missed)
        press(tab, first, means)
        wait(500ms)
        press(tab, second, means)
        wait(1s)
        expect text(tab, ".threat").starts_with("Samphire Cottage falls")
        press(tab, second, means)
        wait(1s)
        expect text(tab, "#news").contains("Samphire Cottage fell into the sea.")
      }
    }
  }
}

// This text has each kind of move, as the page saves it. If this fails after a change to the rules
// or the format, then that change would rewrite the games that people have in progress.
test "a game that was saved earlier opens as it was left" {
  tab = open_game()
  tab.store(
    :local,
    "village",
    `{"moves":[{"relocate":[{"stretch":2,"row":0},{"stretch":9,"row":6}]},{"build_barrier":4},`
      + `"end_season",{"build_museum":{"stretch":6,"row":3}},{"remove_barrier":4},"end_season",`
      + `{"build_steps":1},"end_season","end_season",{"build_cottage":{"stretch":0,"row":6}}]}`,
  )

  tab.reload()
  expect text(tab, "#date").starts_with("Spring, year 2") and text(tab, "#coins") == "5 coins"
  expect text(tab, "#goals dd") == "3 of 25 | 5 of 12 | 0"
}

// An earlier version wrote this, and called it a win.
const won_on_a_crack =
  `{"moves":[{"relocate":[{"stretch":2,"row":0},{"stretch":9,"row":6}]},"end_season",`
    + `{"build_museum":{"stretch":6,"row":3}},"end_season",{"build_steps":1},"end_season",`
    + `"end_season",{"build_steps":3},"end_season",`
    + `{"relocate":[{"stretch":4,"row":3},{"stretch":4,"row":6}]},{"build_steps":5},"end_season",`
    + `{"build_barrier":4},{"build_barrier":8},"end_season",{"build_barrier":0},"end_season",`
    + `{"remove_barrier":8},{"build_steps":4},{"build_steps":8},"end_season",{"remove_barrier":0},`
    + `{"remove_barrier":4},{"build_steps":0},"end_season",{"build_cottage":{"stretch":1,"row":5}},`
    + `"end_season",{"build_barrier":1},{"build_barrier":4},"end_season",{"remove_barrier":4},`
    + `{"build_cottage":{"stretch":7,"row":4}},"end_season",`
    + `{"build_cottage":{"stretch":9,"row":5}},"end_season",{"remove_barrier":1},`
    + `{"build_barrier":7},{"build_cottage":{"stretch":5,"row":6}},"end_season",`
    + `{"remove_barrier":7},{"build_cottage":{"stretch":4,"row":5}},"end_season",{"build_steps":1},`
    + `{"build_steps":7},{"build_cottage":{"stretch":8,"row":5}},`
    + `{"relocate":[{"stretch":4,"row":6},{"stretch":0,"row":5}]},"end_season",`
    + `{"build_cottage":{"stretch":7,"row":5}},{"build_cottage":{"stretch":3,"row":6}}]}`

test "a saved game that was won on a crack opens at that turn, and one move wins it" {
  tab = open_game()
  tab.store(:local, "village", won_on_a_crack)
  tab.reload()
  expect text(tab, "#date").starts_with("Summer, year 5") and text(tab, "#coins") == "12 coins"
  expect text(tab, "#goals dd") == "25 of 25 | 12 of 12 | 0" and tab.count(css("dialog")) == 0
  expect text(tab, ".threat") == "Thrift Cottage falls when this season ends, unless you move it."
  expect text(tab, "#advice") == "Move what's on cracked ground, and the game is won."

  make_move(tab, :relocate(at(0, 5), at(4, 6)))
  expect text(tab, "dialog h2") == "The giant is whole" and tab.count(css(".earned")) == 3
  expect text(tab, "#coins") == "4 coins"
}
