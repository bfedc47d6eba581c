import test_tabs { BrowserTab, css, role, wait }
import ./player { click_at, open_game, text }
import ./rules/examples { moves_in }

with test_tabs

test "the keys choose a tool, undo, put a building down and end the season" {
  tab = open_game()
  tab.press("5")
  click_at(tab, 0, 6)
  tab.press("5")
  expect tab.attribute(css(".tools [aria-pressed=true]"), "aria-label") == "Move"
  tab.press("ctrl+z")
  click_at(tab, 4, 3)
  tab.press("escape")
  click_at(tab, 0, 6)
  expect text(tab, "#coins") == "40 coins"
  tab.key_down("e")
  wait(4s)
  tab.key_repeat("e")
  wait(4s)
  expect text(tab, "#date").starts_with("Summer, year 1")
}

// The first steps cost 6 of the 40 coins, and then 8 visitors came.
test "the undo key takes back this season's moves one by one, and stops at the last season" {
  tab = open_game(moves_in("s1 e b4 s7"))
  var purses = [text(tab, "#coins")].list()
  for _ in 0..4 {
    tab.press("ctrl+z")
    purses.push(text(tab, "#coins"))
  }

  expect purses == ["28 coins", "34 coins", "42 coins", "42 coins", "42 coins"]
  tab.reload()
  expect text(tab, "#date").starts_with("Summer, year 1") and text(tab, "#coins") == "42 coins"
}

test "the undo key can't call off a storm that's being played out" {
  tab = open_game()
  tab.press("e")
  wait(1s)
  tab.press("ctrl+z")
  wait(4s)
  expect text(tab, "#date").starts_with("Summer, year 1")
}

// The tooltips that show on a trip round the page by Tab.
fn tips_by_keyboard(tab: BrowserTab) -> Set<Text> {
  var tips = Set<Text>()
  for _ in 0..20 {
    tab.press("tab")
    wait(500ms)
    for tip in tab.texts(role(:tooltip)) { tips.add(tip) }
  }

  tips
}

test "the keyboard can find out how much sand a season brings" {
  expect tips_by_keyboard(open_game()).has("Brings ashore up to 3 loads of sand")
}

// The gauges' tooltips are a legend, which the help repeats, so they needn't cost 20 presses of
// Tab.
test "whatever a tooltip tells the mouse, Tab or the help tells the keyboard" {
  set_time_limit(120s)
  tab = open_game(moves_in("e"))
  expect tab.count(css("[data-tip]:not(.gauges *, button, [tabindex='0'])")) == 0
  expect tips_by_keyboard(tab).size == 4
  expect tab.count(css(".gauges [data-tip]:not(.sand, .buried)")) == 0
  tab.click("How to play")
  expect tab.has_text(css("dialog"), "4 loads shield a cliff")
    and tab.has_text(
      css("dialog"),
      "now and when the storm comes, and the bones still buried there",
    )
}
