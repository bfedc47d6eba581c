// Wait out the year, as it's pressed on the page.
import test_tabs { BrowserTab, css, open_tab, wait }
import ./player {
  click_at, color, expect_second_spring, finish_season, is_sand, open_game, sand, saved_text,
  slot_of, switch_to, text, wait_out_the_year,
}
import ./rules/coasts { Coast }
import ./rules/examples { at, chapel_bay_all_but_won, idle, moves_in, win_on }

with test_tabs

const button = "Wait out the year"

const winter_news = "The steps fell at Black Ven. Uncovered: the lower back and right front ribs. "
  + "The storm cracked West Ness, Black Ven and Crab Hole. Visitors spent 9 coins."

fn hold(tab: BrowserTab, key: Str) {
  tab.key_down(key)
  for _ in 0..10 {
    wait(1s)
    tab.key_repeat(key)
  }

  tab.key_up(key)
}

test "one press waits out a year, however it's made, and a reload shows the same game" {
  set_time_limit(120s)
  tab = open_game(moves_in("r2096"))
  match each("click", "key", "double click", "held W", "held Enter", "held Space") {
    "click" => tab.click(button)
    "key" => tab.press("w")
    "double click" => tab.double_click(button)
    "held W" => hold(tab, "w")
    "held Enter" => {
      tab.focus(button)
      hold(tab, "enter")
    }
    else => {
      tab.focus(button)
      hold(tab, "space")
    }
  }

  wait(4s)
  expect_second_spring(tab)
  tab.reload()
  expect_second_spring(tab)
}

test "a tap on a phone waits out the year" {
  tab = open_game(moves_in("r2096"), has_touch_screen: true)
  tab.resize(320, 568)
  tab.reload()
  tab.tap(button)
  wait(4s)
  expect_second_spring(tab)
}

test "later in the year, a wait reaches the same spring" {
  (ended, heading, opening) = each(
    (1, "Last 3 seasons", "Summer: "),
    (2, "Last 2 seasons", "Autumn: "),
    (3, "Last season", winter_news),
  )

  tab = open_game(moves_in("r2096") + idle(ended))
  wait_out_the_year(tab)
  expect_second_spring(tab)
  expect text(tab, "#news h2") == heading and tab.count(css("#news p")) == 4 - ended
  expect text(tab, "#news p").starts_with(opening) and text(tab, "#news p").ends_with(winter_news)
}

test "the news has a line for each season of a wait, until another season ends" {
  set_time_limit(120s)
  news: List<Text> = [
    "Last 4 seasons",
    "Spring: Uncovered: the right hind paddle. The storm cracked Blue Lias. Visitors spent 8 coins.",
    "Summer: Uncovered: the right rear ribs. Visitors spent 8 coins.",
    "Autumn: The storm cracked Old Nab and Long Ebb. Visitors spent 8 coins.",
    "Winter: Uncovered: the shoulders and middle of the neck. "
      + "The storm cracked Blue Lias, Old Nab and East Head. Visitors spent 8 coins.",
  ]

  tab = open_game(moves_in("r2096 b6"), coast: :wreckers_cove)
  wait_out_the_year(tab)
  expect text(tab, "#date strong, #coins") == "Spring, year 2 | 56 coins"
  expect sand(tab) == "5→5 4→5 4→4 3→3 4→4 1→2 6→6 4→2 4→5 3→3"
  expect tab.texts(css("#news > *")) == news
  player.make_move(tab, :remove_barrier(6))
  expect tab.texts(css("#news > *")) == news
  tab.click("Undo")
  expect tab.texts(css("#news > *")) == news
  finish_season(tab)
  expect text(tab, "#news h2") == "Last season" and tab.count(css("#news p")) == 1
}

test "a wait's news goes when another tab ends a season, and belongs to no other game or coast" {
  set_time_limit(120s)
  tab = open_game(moves_in("r2096"))
  wait_out_the_year(tab)
  expect text(tab, "#news h2") == "Last 4 seasons"
  match each("season", "coast", "new game") {
    "season" => switch_to(tab, moves_in("r2096") + idle(5))
    "coast" => {
      switch_to(tab, moves_in("r2096") + idle(4), coast: :turning_sands)
      player.choose_coast(tab, :turning_sands)
    }
    else => {
      tab.click("New game")
      tab.click("Start again")
      expect tab.count(css("#news")) == 0
      switch_to(tab, moves_in("r2096") + idle(4))
    }
  }

  expect text(tab, "#news h2") == "Last season" and tab.count(css("#news p")) == 1
}

// How long the page is busy after a key is pressed.
fn time_taken(tab: BrowserTab, key: Str) -> Duration {
  tab.press(key)
  var taken = 0ms
  while tab.attribute("End season", "aria-busy") == "true" {
    wait(100ms)
    taken += 100ms
  }

  taken
}

test "a year takes no longer than a season" {
  set_time_limit(120s)
  tab = open_game(moves_in("r2096"))
  tab.set_frame_rate(10)
  tab.set_reduced_motion(each(false, true))
  year = time_taken(tab, "w")
  expect_second_spring(tab)
  expect 0ms < year <= time_taken(tab, "e")
}

test "the seasons pass in order, and no press is heard until they have" {
  set_time_limit(120s)
  tab = open_game(moves_in("r2096"))
  tab.set_frame_rate(10)
  tab.press("w")
  wait(400ms)
  for date in ["Spring", "Summer", "Autumn", "Winter"] {
    expect text(tab, "#date strong") == "{date}, year 1"
    tab.press("w")
    tab.press("e")
    wait(650ms)
  }

  expect_second_spring(tab)
}

// Black Ven's first row falls in winter, and Seal Point's in spring.
test "the picture doesn't run ahead of the season that's passing" {
  tab = open_game(moves_in("r2096"))
  tab.set_frame_rate(10)
  tab.press("w")
  wait(100ms)
  expect player.is_turf(color(tab, 450.0, 345.0))
  wait(100ms)
  expect is_sand(color(tab, 250.0, 455.0))
  wait(3s)
  expect not player.is_turf(color(tab, 450.0, 345.0))
}

test "the whole wait is saved at once, and building during it cuts it short" {
  tab = open_game(moves_in("r2096"))
  tab.press("2")
  tab.press("w")
  expect tab.stored(:local, "village") == saved_text(moves_in("r2096 e e e e"))
  click_at(tab, 6, 0)
  wait(1s)
  expect text(tab, "#date strong, #coins") == "Spring, year 2 | 55 coins"
}

test "a wait stops at a new warning, in time to move the home, and another press goes on" {
  coast = each(Coast.fossil_cliffs, Coast.turning_sands)
  moves = moves_in(if coast == :fossil_cliffs { "r2031" } else { "r2032" })
  tab = open_game(moves, coast: coast)
  wait_out_the_year(tab)
  expect tab.stored(:local, slot_of(coast)) == saved_text(moves + idle(1))
  expect text(tab, ".threat") == "Samphire Cottage falls when this season ends, unless you move it."
  expect text(tab, "#alarm") == "1 building will fall this season"
  wait_out_the_year(tab)
  expect text(tab, "#date strong") == "Spring, year 2"
  expect text(tab, "#goals dd") == "0 of 25 | 3 of 12 | 1"
}

test "the hint says when a warning has stopped a wait, and at no other time" {
  set_time_limit(120s)
  stopped = "The wait stopped early, so that you don't miss this season's warning."
  tab = open_game(moves_in("r2031"))
  finish_season(tab)
  expect tab.count(css(".threat")) == 1 and text(tab, "#hint") != stopped
  wait_out_the_year(tab)
  expect text(tab, "#date strong") == "Spring, year 2" and text(tab, "#hint") != stopped

  switch_to(tab, moves_in("r2031"))
  tab.press("w")
  expect text(tab, "#hint") != stopped
  wait(4s)
  expect text(tab, "#hint, #news h2") == "{stopped} | Last season"
  player.make_move(tab, :relocate(at(3, 1), at(9, 6)))
  tab.hover(button)
  expect text(tab, "#hint") == "Choose a building, and then where to roll it."
}

test "a wait stops at the chapel's notice, and again before the chapel falls" {
  tab = open_game(moves_in("r2096"), coast: :chapel_bay)
  wait_out_the_year(tab)
  expect text(tab, "#date strong") == "Winter, year 1" and tab.count(css("#notice")) == 1
  wait_out_the_year(tab)
  expect text(tab, ".threat") == "The chapel falls when this season ends. It can't be moved."
  wait_out_the_year(tab)
  expect text(tab, "dialog h2") == "The chapel has fallen"
}

test "a win on the way ends the wait, and is the coast's best" {
  set_time_limit(120s)
  tab = open_game(chapel_bay_all_but_won(), coast: :chapel_bay)
  expect text(tab, "#date strong") == "Summer, year 5"
  tab.focus(button)
  hold(tab, "enter")
  expect text(tab, "#coins, dialog h2") == "144 coins | The giant is whole"
  tab.click("Look at the coast")
  expect tab.is_disabled(button)
  tab.press("w")
  expect tab.stored(:local, "village.chapel_bay") == saved_text(win_on(:chapel_bay))
  expect text(tab, "#news h2") == "Last 2 seasons"
  tab.click("Coasts")
  expect tab.texts(css(".best"))[1] == "3 stars in 19 seasons"
}

test "waiting out the last year runs out of time" {
  tab = open_game(moves_in("r2026 e e e e e r4316 e e e r6466") + idle(12))
  expect text(tab, "#date strong, #coins") == "Spring, year 6 | 79 coins"
  wait_out_the_year(tab)
  expect text(tab, "#coins, dialog h2") == "87 coins | Six years have gone by"
  expect tab.texts(css("#goals dd"))[1] == "4 of 12"
}

test "while one tab waits, another shows the spring, and its move isn't lost" {
  set_time_limit(120s)
  tab = open_game(moves_in("r2096"))
  other = open_tab("/")
  other.set_frame_rate(2)
  tab.press("w")
  expect_second_spring(other)
  other.press("2")
  click_at(other, 6, 0)
  tab.press("w")
  wait(4s)
  for either in [tab, other] {
    expect text(either, "#date strong, #coins") == "Spring, year 2 | 55 coins"
  }
}
