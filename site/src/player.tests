// What the page tests do with a tab. Points are in the picture's own units.
import json
import test_tabs { BrowserTab, TestColor, css, open_blank_tab, wait }
import ./rules/coasts { Coast }
import ./rules/examples { moves_in, one_move_short }
import ./rules/game { Move }

pub fn saved_text(moves: List<Move>) -> Text { `{"moves":` + json.encode(moves) + "}" }

pub fn slot_of(coast: Coast) -> Text {
  if coast == :fossil_cliffs { "village" } else { "village.{coast.name}" }
}

// Saves a game as another tab would.
pub fn save(
  tab: BrowserTab,
  moves: List<Move>,
  coast: Coast = :fossil_cliffs,
  is_heard: Bool = true,
) {
  tab.store(:local, slot_of(coast), saved_text(moves), is_heard: is_heard)
}

// Opens the page with a game saved, in which these moves have been made.
pub fn open_game(
  moves: List<Move> = [],
  coast: Coast = :fossil_cliffs,
  has_touch_screen: Bool = false,
) -> BrowserTab {
  tab = open_blank_tab()
  if has_touch_screen { tab.add_touch_screen() }
  save(tab, moves, coast: coast)
  tab.store(:local, "coast", if coast == :fossil_cliffs { none } else { json.encode(coast) })
  tab.set_frame_rate(2)
  tab.visit("/")
  tab
}

// Puts another game in the open tab, which is quicker than opening one.
pub fn switch_to(tab: BrowserTab, moves: List<Move>, coast: Coast = :fossil_cliffs) {
  save(tab, moves, coast: coast)
  wait(500ms)
}

pub fn choose_coast(tab: BrowserTab, coast: Coast) {
  tab.click("Coasts")
  tab.click(coast.title)
}

fn scale(tab: BrowserTab) -> F64 { tab.bounding_box(css("#coast")).width / 1000.0 }

pub fn color(tab: BrowserTab, x: F64, y: F64) -> TestColor {
  wait(500ms)
  tab.color_at(css("#coast"), x * scale(tab), y * scale(tab))
}

// The colors of several points in the same frame.
pub fn colors(tab: BrowserTab, points: [(Int, Int)]) -> List<TestColor> {
  wait(500ms)
  size = scale(tab)
  points.map(((x, y)) => tab.color_at(css("#coast"), F64(x) * size, F64(y) * size))
}

// Where a plot's middle is, in pixels from the canvas's corner.
fn middle_of(tab: BrowserTab, stretch: Int, row: Int) -> (F64, F64) {
  size = scale(tab)
  (F64(50 + stretch * 100) * size, F64(382 - row * 44) * size)
}

pub fn point_at(tab: BrowserTab, stretch: Int, row: Int) {
  (x, y) = middle_of(tab, stretch, row)
  tab.point_at(css("#coast"), x, y)
}

pub fn click_at(tab: BrowserTab, stretch: Int, row: Int) {
  point_at(tab, stretch, row)
  tab.pointer_down()
  tab.pointer_up()
}

pub fn tap_at(tab: BrowserTab, stretch: Int, row: Int) {
  (x, y) = middle_of(tab, stretch, row)
  tab.finger_down(css("#coast"), x, y)
  tab.finger_up()
  wait(1s)
}

pub fn is_turf(color: TestColor) -> Bool { color.g > color.r and color.g > color.b + 20 }

pub fn is_sand(color: TestColor) -> Bool { color.r > 200 and color.r > color.g > color.b + 30 }

pub fn is_sea(color: TestColor) -> Bool { color.b > color.r + 20 and color.g > color.r + 20 }

// Whether an arrow on the water has its head at the west, and whether at the east. The arrow is at
// (500, 547), and only its head is wide enough to reach these points.
pub fn arrow_heads(tab: BrowserTab) -> List<Bool> {
  colors(tab, [(490, 543), (510, 543)]).map(is_sand)
}

pub fn text(tab: BrowserTab, selector: Str) -> Text { tab.texts(css(selector)).join(" | ") }

// Each beach's loads, now and when the storm comes.
pub fn sand(tab: BrowserTab) -> Text { tab.texts(css(".sand")).join(" ").replace("Sand: ", "") }

pub fn finish_season(tab: BrowserTab) {
  tab.click("End season")
  wait(4s)
}

pub fn wait_out_the_year(tab: BrowserTab) {
  tab.click("Wait out the year")
  wait(4s)
}

// Makes a move with the keys and the pointer. The page has to have its motion reduced.
pub fn make_move(tab: BrowserTab, move: Move) {
  match move {
    :relocate(from, to) => {
      use_tool(tab, "1", from.stretch, from.row)
      click_at(tab, to.stretch, to.row)
    }
    :build_barrier(stretch) | :remove_barrier(stretch) => use_tool(tab, "2", stretch, 0)
    :build_steps(stretch) => use_tool(tab, "3", stretch, 0)
    :build_cottage(plot) => use_tool(tab, "4", plot.stretch, plot.row)
    :build_museum(plot) => use_tool(tab, "5", plot.stretch, plot.row)
    :end_season => {
      tab.press("e")
      wait(600ms)
    }
  }
}

fn use_tool(tab: BrowserTab, key: Str, stretch: Int, row: Int) {
  tab.press(key)
  click_at(tab, stretch, row)
}

// Whether any words about a fall are wholly inside a window of this size.
pub fn is_fall_in_sight(tab: BrowserTab, width: Int, height: Int) -> Bool {
  is_in_sight(tab, "fall", width, height)
}

pub fn is_in_sight(tab: BrowserTab, phrase: Str, width: Int, height: Int) -> Bool {
  words = css("p, button", showing: phrase)
  tab.count(words) > 0 and tab.bounding_boxes(words).any(box => {
    box.x >= 0.0
      and box.y >= 0.0
      and box.x + box.width <= F64(width)
      and box.y + box.height <= F64(height) + 1.0
  })
}

// This puts away the ending, if that's showing.
pub fn bests_listed(tab: BrowserTab) -> List<Text> {
  if tab.count(css("dialog")) > 0 { tab.click("Look at the coast") }
  tab.click("Coasts")
  listed = tab.texts(css(".best"))
  tab.click("Close")
  listed
}

pub fn only_on(won: Coast, best: Str) -> List<Text> {
  Coast.all.map(coast => if coast == won { best } else { "Not won yet" })
}

// The last move is made by hand, so that the win happens in this tab.
pub fn win_by_hand(tab: BrowserTab, moves: List<Move>, coast: Coast = :fossil_cliffs) {
  tab.set_reduced_motion(true)
  switch_to(tab, one_move_short(moves), coast: coast)
  make_move(tab, moves[moves.size - 1])
  expect text(tab, "dialog h2") == "The giant is whole"
}

// Fossil Cliffs, a year after `r2096`.
pub fn expect_second_spring(tab: BrowserTab) {
  expect text(tab, "#date strong, #coins") == "Spring, year 2 | 63 coins"
  expect sand(tab) == "3→4 5→4 5→5 4→5 3→3 4→4 3→3 4→4 4→4 4→4"
  expect text(tab, "#almanac p").ends_with("and 9 offshore.")
  expect text(tab, ".gauges li:has([data-fate^=falls]) strong")
    == "West Ness | Black Ven | Crab Hole"
  expect tab.is_disabled("Undo")
  expect tab.stored(:local, "village") == saved_text(moves_in("r2096 e e e e"))
}
