import test_tabs { BrowserTab, css }
import ./player { color, finish_season, is_sea, open_game, point_at, sand, text }
import ./rules/examples { crowded_moves, idle, moves_in }

with test_tabs

fn buried(tab: BrowserTab) -> Text {
  tab.texts(css(".buried")).join(" ").replace("Bones buried: ", "")
}

test "the gauges give each beach's sand, its bones and its fate, and the season bears them out" {
  tab = open_game()
  expect sand(tab) == "4→5 5→4 2→4 3→2 5→4 2→4 4→3 5→4 4→5 4→4"
  expect buried(tab) == "1 2 5 3 3 4 1 2 1 2"
  expect tab.texts(css(".fate")) == [
    "Shielded", "Shielded", "Falls", "Will be cut", "Shielded", "Shielded", "Spared", "Shielded",
    "Shielded", "Shielded",
  ]
  expect tab.texts(css(".thin")) == ["2", "3"]

  // Blue Lias's dashed line is two loads out from the foot of its cliff.
  expect is_sea(color(tab, 322.0, 456.0)) and not is_sea(color(tab, 322.0, 446.0))
  finish_season(tab)
  expect sand(tab) == "5→6 4→5 4→4 2→3 4→3 4→4 3→3 4→4 5→4 4→5"
  expect buried(tab) == "1 2 4 3 3 4 1 2 1 2"
  expect tab.texts(css(".fate"))[2..4] == ["Shielded", "Falls"]
}

test "pointing with a barrier shows where it would steer the storm" {
  tab = open_game()
  expect color(tab, 341.0, 498.0).r > 230 and is_sea(color(tab, 541.0, 488.0))
  tab.click("Barrier")
  point_at(tab, 4, 0)
  expect sand(tab) == "4→5 5→4 2→4 3→2 5→6 2→1 4→4 5→4 4→5 4→4"
  expect tab.texts(css(".fate"))[3..6] == ["Spared", "Shielded", "Will be cut"]
  expect is_sea(color(tab, 341.0, 498.0)) and color(tab, 541.0, 488.0).r > 230
  tab.hover("Steps")
  expect tab.texts(css(".fate"))[3..6] == ["Will be cut", "Shielded", "Shielded"]
}

test "a cliff that falls can be cut again in the same storm" {
  tab = open_game(idle(3))
  expect tab.texts(css(".fate"))[3..5] == ["Falls", "Falls + cut"]
}

// West Ness has lost all seven rows, and Blue Lias has lost six.
test "a stretch is only called bedrock once its last row has gone" {
  tab = open_game(crowded_moves())
  expect tab.texts(css(".fate"))[..4] == ["Bedrock", "Shielded", "Shielded", "Shielded"]
}

// A finger leaves the cursor where it last touched, since it doesn't hover.
test "a past tap doesn't put a move that wasn't made into the forecast" {
  tab = open_game()
  tab.click("Barrier")
  tab.finger_down(css("#coast"), 420.0, 420.0)
  tab.finger_up()
  tab.tap("Undo")
  expect sand(tab) == "4→5 5→4 2→4 3→2 5→4 2→4 4→3 5→4 4→5 4→4"
  tab.finger_down(css("#coast"), 420.0, 420.0)
  tab.finger_up()
  tab.tap("Barrier")
  expect sand(tab) == "4→5 5→4 2→4 3→2 5→6 2→1 4→4 5→4 4→5 4→4"
}

test "the forecast and the hint follow a drift to the west" {
  tab = open_game(moves_in("r2096 e e"), coast: :turning_sands)
  tab.click("Barrier")
  point_at(tab, 5, 0)
  expect text(tab, "#hint") == "Build a barrier at Old Nab for 8 coins. It starves Black Ven."
  expect sand(tab) == "6→6 5→4 4→4 3→3 3→1 4→6 3→3 4→4 4→5 5→4"
}
