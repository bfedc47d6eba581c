import test_tabs { css }
import ./picture/anatomy { figure_of }
import ./player { click_at, finish_season, open_game, text }
import ./rules/examples { crowded_moves, idle, moves_in, museum_threatened, two_homes_threatened }
import ./rules/skeleton { Bone }

with test_tabs

test "the cards give the goals, the weather and the visitors" {
  tab = open_game()
  expect text(tab, "#goals dd") == "0 of 25 | 4 of 12 | 0"
  expect text(tab, "#almanac li")
    == "Spring Squall 1 cut | Summer Calm 0 cuts | Autumn Gale 2 cuts | Winter Tempest 3 cuts"
  expect text(tab, "#almanac p") == "38 loads of sand are ashore, and 10 offshore."
  expect text(tab, "#visitors dd") == "3 | 0 | 3 | 12"
    and text(tab, "#visitors h2") == "Visitors +6 coins"

  tab.click("Museum")
  click_at(tab, 0, 6)
  finish_season(tab)
  expect text(tab, "#goals dd") == "1 of 25 | 3 of 12 | 1"
  expect text(tab, "#almanac b") == "Calm | Gale | Tempest | Squall"
  expect text(tab, "#almanac p") == "39 loads of sand are ashore, and 9 offshore."
  expect text(tab, "#visitors dd") == "0 | 1 | 4 | 8"
    and text(tab, "#visitors h2") == "Visitors +5 coins"
}

test "where the drift turns, the weather gives each season's way" {
  expect text(open_game(idle(1), coast: :turning_sands), "#almanac li")
    == "Summer Calm 0 cuts Drifts east | Autumn Gale 2 cuts Drifts west | "
      + "Winter Tempest 3 cuts Drifts west | Spring Squall 1 cut Drifts east"
}

test "a village with homes to spare just counts them" {
  expect text(open_game(crowded_moves()), "#goals dd") == "23 of 25 | 16 | 1"
}

// Three bones and four wide beaches are in reach, and one of the three cottages has a sea view.
test "visitors who find no bed pay nothing" {
  tab = open_game(moves_in("r4346 s1 e e"))
  expect text(tab, "#visitors dd") == "9 | 0 | 6 | 8"
    and text(tab, "#visitors h2") == "Visitors +8 coins"
  expect text(tab, "#visitors .short") == "Beds for them 8"
}

test "the almanac stops at the last season" {
  tab = open_game(moves_in("r4346") + idle(23))
  expect text(tab, "#almanac li") == "Winter Tempest 3 cuts"
}

test "each bone lights up its own place in the museum" {
  tab = open_game(moves_in("m06 e"))
  expect tab.attribute(css("path[data-place=collected]"), "data-bone") == "right_fore_paddle"
  expect tab.attribute(css("path[data-place=on_shore]"), "data-bone") == "right_hind_paddle"
  tab.click("Visit the museum")
  expect text(tab, "li[data-place=collected]") == "Right fore paddle On show"
  expect text(tab, "li[data-place=on_shore]") == "Right hind paddle On the shore at Seal Point"
  expect tab.count(css("li[data-place=buried]")) == 23
  tab.click("Close")
  expect tab.count(css("dialog")) == 0
}

// The mount is 1004 by 326, with 100 for each stretch and 62 for each row. Row 0 ends 8 from its
// foot.
test "each place in the museum has its own bone's shape, and lies as the bone did in the cliff" {
  set_time_limit(120s)
  tab = open_game()
  mount = tab.bounding_box(css(".skeleton-mount"))
  scale = 1004.0 / mount.width
  for bone in Bone.all {
    place = css("path[data-bone={bone.name}]")
    expect tab.attribute(place, "d") == figure_of(bone).path
    box = tab.bounding_box(place)
    x = (box.x + box.width / 2.0 - mount.x) * scale
    y = (box.y + box.height / 2.0 - mount.y) * scale
    expect (x / 100.0).floor() == F64(bone.stretch)
      and ((318.0 - y) / 62.0).floor() == F64(bone.row)
  }
}

test "the bones are kept in crates after the museum falls" {
  tab = open_game(museum_threatened() + idle(1))
  tab.click("Visit the museum")
  expect text(tab, "li[data-place=collected]") == "Right fore paddle In a crate, with no museum"
}

test "a warning lasts until the home is moved, and the news comes after the season" {
  tab = open_game()
  expect text(tab, ".threat") == "Samphire Cottage falls when this season ends, unless you move it."
  expect text(tab, "#advice") == "Move what's on cracked ground before you end the season."
  expect tab.count(css("#news")) == 0
  click_at(tab, 2, 0)
  click_at(tab, 2, 5)
  expect tab.count(css(".threat")) == 0 and text(tab, "#advice").starts_with("Build a museum")
  finish_season(tab)
  tab.click("Steps")
  click_at(tab, 0, 0)
  expect text(tab, "#news p")
    == "Uncovered: the right hind paddle. The storm cracked Blue Lias. Visitors spent 6 coins."
}

test "a warning offers a move only while there are the coins for it" {
  tab = open_game()
  tab.click("Cottage")
  click_at(tab, 3, 1)
  click_at(tab, 1, 6)
  expect text(tab, ".threat")
    == "Samphire Cottage falls when this season ends. Moving it costs 8 coins, and the village has 0."
  tab.click("Undo")
  expect text(tab, ".threat") == "Samphire Cottage falls when this season ends, unless you move it."
  click_at(tab, 1, 6)
  finish_season(tab)
  expect text(tab, ".threat")
    == "Tamarisk Cottage falls when this season ends. Moving it costs 8 coins, and the village has 6."
}

test "each threatened home has its own warning, and so does the museum" {
  tab = open_game(two_homes_threatened())
  expect tab.texts(css(".threat")).sorted() == [
    "Curlew Cottage falls when this season ends, unless you move it.",
    "Tamarisk Cottage falls when this season ends, unless you move it.",
  ]

  click_at(tab, 3, 2)
  click_at(tab, 0, 6)
  expect text(tab, ".threat") == "Curlew Cottage falls when this season ends, unless you move it."
  expect text(open_game(museum_threatened()), ".threat")
    == "The museum falls when this season ends, unless you move it."
}

test "a new warning shows as soon as the storm is over, even on a phone" {
  tab = open_game(moves_in("r2031"))
  tab.resize(390, 800)
  expect tab.count(css(".threat")) == 0
  finish_season(tab)
  expect text(tab, ".threat") == "Samphire Cottage falls when this season ends, unless you move it."
}

test "the warnings tell the first cottage from the seventeenth" {
  expect open_game(crowded_moves()).texts(css(".threat")).sorted() == [
    "Samphire Cottage 2 falls when this season ends, unless you move it.",
    "Samphire Cottage falls when this season ends, unless you move it.",
  ]
}
