import test_tabs { BrowserTab, css, open_tab, wait }
import ./player { choose_coast, make_move, open_game, save, saved_text, text }
import ./rules/examples { idle, moves_in, win_on }

with test_tabs

fn play(tab: BrowserTab, moves: Str) {
  for move in moves_in(moves) { make_move(tab, move) }
}

test "the list gives each coast's rules, and its game's date or ending" {
  tab = open_game(idle(5))
  save(tab, moves_in("r2096 e e e e e"), coast: :chapel_bay)
  save(tab, moves_in("r2096 e e"), coast: :turning_sands)
  tab.click("Coasts")
  expect text(tab, "dialog strong") == "Fossil Cliffs | Chapel Bay | Turning Sands | Wreckers' Cove"
  expect text(tab, "dialog [aria-current=true] strong") == "Fossil Cliffs"
  expect text(tab, ".standing")
    == "Summer, year 2 | The chapel has fallen | Autumn, year 1 | Spring, year 1"
  expect tab.texts(css(".own-rules")) == [
    "The place to start, with no rules of its own.",
    "The chapel can't be moved, and mustn't fall.",
    "In autumn and winter the sand drifts west.",
    "The chapel can't be moved, and mustn't fall. In autumn and winter the sand drifts west. There's timber for only one barrier.",
  ]
}

test "each coast keeps its own game and its Undo, and the page opens on the last one chosen" {
  set_time_limit(120s)
  tab = open_game()
  tab.set_reduced_motion(true)
  play(tab, "s1")
  expect text(tab, "#coast-name, #coins") == "Fossil Cliffs | 34 coins"
  choose_coast(tab, :turning_sands)
  expect text(tab, "#coins") == "40 coins" and tab.is_disabled("Undo")
  play(tab, "r2096 e")
  tab.reload()
  expect text(tab, "#coast-name, #date strong, #coins")
    == "Turning Sands | Summer, year 1 | 42 coins"
  tab.click("New game")
  tab.click("Start again")
  expect text(tab, "#coast-name, #coins") == "Turning Sands | 40 coins"
  choose_coast(tab, :fossil_cliffs)
  expect text(tab, "#coins") == "34 coins"
  tab.click("Undo")
  expect text(tab, "#coins") == "40 coins"
}

test "every tab follows the choice, even in the middle of a storm" {
  set_time_limit(120s)
  tab = open_game()
  other = open_tab("/")
  other.set_frame_rate(2)
  tab.press("e")
  choose_coast(other, :wreckers_cove)
  play(other, "b6")
  expect text(tab, "#coast-name, #coins") == "Wreckers' Cove | 32 coins"
  choose_coast(tab, :fossil_cliffs)
  for either in [tab, other] {
    expect text(either, "#coast-name, #coins") == "Fossil Cliffs | 46 coins"
  }
}

test "a game's end offers the coasts, and each ended game has its own ending" {
  tab = open_game(win_on(:fossil_cliffs))
  save(tab, moves_in("r2096 e e e e e"), coast: :chapel_bay)
  tab.click(css("dialog button", text: "Coasts"))
  expect text(tab, "dialog h2") == "Choose a coast"
  tab.click("Chapel Bay")
  expect text(tab, "dialog h2") == "The chapel has fallen"
  tab.click("Play again")
  expect text(tab, "#coast-name, #coins") == "Chapel Bay | 40 coins"
  expect tab.stored(:local, "village") == saved_text(win_on(:fossil_cliffs))
}

test "the keyboard alone chooses a coast, from the masthead or from a game's end" {
  tab = open_game()
  for key in ["tab", "enter", "tab", "tab", "enter"] { tab.press(key) }
  expect text(tab, "#coast-name") == "Chapel Bay" and tab.is_focused("Coasts")

  save(tab, moves_in("r2096 e e e e e"), coast: :chapel_bay)
  for key in ["tab", "enter", "tab", "tab", "tab", "enter", "e"] { tab.press(key) }
  wait(4s)
  expect text(tab, "#coast-name, #date strong") == "Turning Sands | Summer, year 1"
}

test "on a phone, the list and the ending fit, and a tap chooses the last coast" {
  tab = open_game(win_on(:fossil_cliffs))
  tab.resize(320, 390)
  expect not tab.overflows_horizontally(css("dialog"))
  tab.tap(css("dialog button", text: "Coasts"))
  expect not tab.overflows_horizontally(css("dialog"))
  tab.tap("Wreckers' Cove")
  expect text(tab, "#coast-name") == "Wreckers' Cove"
    and not tab.overflows_horizontally(css("html"))
}

test "another coast can be played when the browser can't save the choice" {
  tab = open_game()
  tab.set_storage_full(true)
  choose_coast(tab, :chapel_bay)
  play(tab, "s1 b1")
  expect text(tab, "#coast-name, #coins") == "Chapel Bay | 26 coins"
}
