# Reviews

Moves are written as in the tests: `e` ends the season, `w` waits out the year, `r2031` moves (2, 0) to (3, 1), `c`, `m`, `s` and `b` build, and `x` takes a barrier down.

## 2027-01-09, of 8a05e3b

I played the built page in Chromium, by mouse, keys and emulated touch.

- 200 random games on the four coasts, each before and after a wait, agreed with a separate model on the coins, sand, forecast, bones, homes, alarm, notice and ending. All four endings came up.
- I held E, W, Enter and Space, pressed keys behind each dialog, and double-clicked a dialog's button where it lies over End season.
- During a wait I tried to build, undid, reloaded, changed coast and began a new game.
- I tried two tabs, a frozen tab, the Back button, full and blocked storage, damaged saves, and a save of 5,000 moves.

### One bug

**In a tab that slept, a double click on End season fells a home with no turn's warning.**

- **Input.** Two tabs show Fossil Cliffs after `r2031`, where nothing is threatened. One sleeps while the other plays `e`, which cracks the ground under Samphire Cottage. Double-click End season in the sleeper, which still shows the spring and no warning.
- **Right answer.** The tab only catches up, to the summer of year 1 with the cottage standing and its warning showing. SPEC.md says that threatened homes always get a turn's warning, and README.md that a sleeper's first move only brings it up to date. A double click on Wait out the year does just that, and in a tab that's up to date a double click on End season is one press.
- **What it did.** It went on to the autumn: "Samphire Cottage fell into the sea." The warning showed only between the two clicks. That can't be undone, and costs the star for losing no home.
- **To see it,** run these steps as a page test, with the helpers that year.tests imports:

      tab = open_game(moves_in("r2031"))
      tab.store(:local, "village", saved_text(moves_in("r2031 e")), is_heard: false)
      tab.double_click("End season")
      wait(4s)
      trace(text(tab, "#date, #news"))

  The built page did the same when its save changed without its hearing. It may be rare: a Chromium tab that I really froze, or came back to by Back, caught up by itself.

### For the owner to decide

1. **Should the chapel's notice survive a pinch?** README.md says that pinching can put the alarm out of view, and the same goes for the notice. On a 390 by 844 phone, play `r2096 e e e` on Chapel Bay, and pinch to twice the size over End season. Nothing in view mentions the chapel, and a tap on End season dooms it. The button counts buildings that will fall, but says nothing of the notice.
2. **Should a wait stop early?** The ticket has it go on to the spring, and README.md says that it stops at a warning or the notice. On Fossil Cliffs, `r2031 w` ends one season, and the line under the picture says why. Going on would fell Samphire Cottage unannounced, so I'd keep it.
3. **Should a game that can't be won say "All is in hand"?** It's settled that such a game plays on, but not what its advice is. After the moves below on Turning Sands, it's the last season, with 23 of 25 bones and no way to get the rest. The advice is "All is in hand. End the season when you're ready.", and `e` loses the game.

       r2004 m16 e s2 e e c63 e r4334 s5 e b6 e c35 e c45 e s6 e b9 e b1 c75 e c05 c76 e c46 x9 s9 e c44 b8 e e b3 x1 b4 e r7506 e r7614 b5 s3 e s0 e s9 b7 e e b9 e e
