import test_tabs { css, wait }
import ./player { choose_coast, open_game, text }

with test_tabs

test "the help gives the rules, and no season ends behind it" {
  tab = open_game()
  tab.click("How to play")
  expect tab.has_text(css("dialog"), "24 seasons to get all 25 bones into a museum, with 12 homes")
  expect tab.has_text(css(".aim"), "and no building on cracked ground.")
  expect tab.has_text(css(".aim"), "Cracks from the last season's storm don't count.")
  tab.press("e")
  tab.click("Close")
  wait(4s)
  expect text(tab, "#date").starts_with("Spring, year 1")
}

test "the help gives the rules of the coast that's chosen, and no other's" {
  set_time_limit(120s)
  tab = open_game()
  for (coast, rules) in [
    (Coast.chapel_bay, "The chapel mustn't fall | Sand drifts east"),
    (Coast.turning_sands, "The drift turns | Sand drifts east in spring and summer"),
    (
      Coast.wreckers_cove,
      "The chapel mustn't fall | The drift turns | One barrier | Sand drifts east in spring and summer",
    ),
    (Coast.fossil_cliffs, "Sand drifts east"),
  ] {
    choose_coast(tab, coast)
    tab.click("How to play")
    expect text(tab, ".rules h3").starts_with("{rules} | Storms cut thin beaches")
    expect text(tab, ".aim").contains("chapel") == rules.contains("chapel")
    tab.click("Close")
  }
}

test "How to play lists the wait and its key" {
  tab = open_game()
  tab.click("How to play")
  expect tab.has_text(css("dialog"), "ends seasons one after another, up to the next spring")
  expect text(tab, ".keys dt").ends_with("End season | Wait out the year")
  expect text(tab, ".keys dd").ends_with("E | W")
}
