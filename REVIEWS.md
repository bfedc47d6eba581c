# Reviews

Moves are written as in the tests: `e` ends the season, `w` waits out the year, `r2031` moves (2, 0) to (3, 1), `c`, `m`, `s` and `b` build, and `x` takes a barrier down.

## 2027-01-09, of 8a05e3b

I played the built page in Chromium, by mouse, keys and emulated touch.

- 200 random games on the four coasts, each before and after a wait, agreed with a separate model on the coins, sand, forecast, bones, homes, alarm, notice and ending. All four endings came up.
- I held E, W, Enter and Space, pressed keys behind each dialog, and double-clicked a dialog's button where it lies over End season.
- During a wait I tried to build, undid, reloaded, changed coast and began a new game.
- I tried two tabs, a frozen tab, the Back button, full and blocked storage, damaged saves, and a save of 5,000 moves.

### One bug

**In a tab that slept, a double click on End season fells a home with no turn's warning.**

- **Input.** Two tabs show Fossil Cliffs after `r2031`, where nothing is threatened. One sleeps while the other plays `e`, which cracks the ground under Samphire Cottage. Double-click End season in the sleeper, which still shows the spring and no warning.
- **Right answer.** The tab only catches up, to the summer of year 1 with the cottage standing and its warning showing. SPEC.md says that threatened homes always get a turn's warning, and README.md that a sleeper's first move only brings it up to date. A double click on Wait out the year does just that, and in a tab that's up to date a double click on End season is one press.
- **What it did.** It went on to the autumn: "Samphire Cottage fell into the sea." The warning showed only between the two clicks. That can't be undone, and costs the star for losing no home.
- **To see it,** run these steps as a page test, with the helpers that year.tests imports:

      tab = open_game(moves_in("r2031"))
      tab.store(:local, "village", saved_text(moves_in("r2031 e")), is_heard: false)
      tab.double_click("End season")
      wait(4s)
      trace(text(tab, "#date, #news"))

  The built page did the same when its save changed without its hearing. It may be rare: a Chromium tab that I really froze, or came back to by Back, caught up by itself.

### For the owner to decide

1. **Should the chapel's notice survive a pinch?** README.md says that pinching can put the alarm out of view, and the same goes for the notice. On a 390 by 844 phone, play `r2096 e e e` on Chapel Bay, and pinch to twice the size over End season. Nothing in view mentions the chapel, and a tap on End season dooms it. The button counts buildings that will fall, but says nothing of the notice.
2. **Should a wait stop early?** The ticket has it go on to the spring, and README.md says that it stops at a warning or the notice. On Fossil Cliffs, `r2031 w` ends one season, and the line under the picture says why. Going on would fell Samphire Cottage unannounced, so I'd keep it.
3. **Should a game that can't be won say "All is in hand"?** It's settled that such a game plays on, but not what its advice is. After the moves below on Turning Sands, it's the last season, with 23 of 25 bones and no way to get the rest. The advice is "All is in hand. End the season when you're ready.", and `e` loses the game.

       r2004 m16 e s2 e e c63 e r4334 s5 e b6 e c35 e c45 e s6 e b9 e b1 c75 e c05 c76 e c46 x9 s9 e c44 b8 e e b3 x1 b4 e r7506 e r7614 b5 s3 e s0 e s9 b7 e e b9 e e

## 2027-01-09, of 202743b

The code is the same as in the review above, and its bug and questions still stand. I played the built page in Chromium, and looked at the browser's settings and at the picture.

- I tried text of 16, 20 and 24 pixels in windows 390 high and 320 to 1,280 wide, three windows lower than that, forced colors, and a crash of the graphics process.
- I tapped each season button, Undo and a tool at several heights, and double-clicked a winning move where Play again opens under the pointer.
- I pressed E after tabbing out of the help, the coasts, the museum and New game's question, and with Caps Lock, Ctrl and Alt.
- I undid a win and won again, cleared the storage from another tab, and took three stretches down to bedrock. By reading, the first version's prices and weather are still today's.

### Three bugs

**1. With large text in a small window, a home falls with no warning in sight.**

- **Input.** Set Chromium's font size to Very large, which is 24 pixels, and use a window of 360 by 390. On Wreckers' Cove play `r2031 e`, leave the page at its top, and press E.
- **Right answer.** "1 building will fall this season" is in the window before the press. README.md says that the alarm "stays in any window of 320 by 390 or more, wherever the page is scrolled", and its only exceptions are a dialog and a pinch.
- **What it did.** The window showed the masthead alone, and the alarm lay below it, from 408 to 479 pixels down. E gave "Samphire Cottage fell into the sea.", which can't be undone. After `r2096 e e e` on Chapel Bay, the chapel's notice lay from 371 to 447, and E doomed the chapel.
- **How far it goes.** At that height the alarm was cut off or out of sight at each width that I tried from 320 to 405, on Fossil Cliffs too. It fitted in wider windows, and with text of 16 or 20 pixels. I set the size by the DevTools call `Page.setFontSizes`, with `standard: 24`.

**2. After the browser's graphics restart, the cliff and all the land vanish.**

- **Input.** On Fossil Cliffs play `r2096 e`, in a Chromium whose canvas is accelerated. Then have its graphics process restart, as it does after a driver's crash. I started Chromium with `--use-angle=swiftshader --ignore-gpu-blocklist --enable-gpu`, and sent the DevTools call `Browser.crashGpuProcess`.
- **Right answer.** The whole picture comes back, since the browser restores the canvas and the page goes on drawing.
- **What it did.** The sea, the buildings and the cracks came back, on bare sand that reaches the top of the picture. There was no cliff, turf, sky or buried skeleton, so the player can't see the plots, the brink or where the bones lie. The point (150, 140) of the picture went from turf, `146,185,90`, to sand, `242,220,164`. It stayed so after a minute, a move and an Undo. Ending the season or a reload brought the land back, and the game itself was unharmed.

**3. On a phone, a tap on End season, Wait out the year or Undo can do nothing.**

- **Input.** On a touch screen of 390 by 844, play `r2096 e` on Fossil Cliffs, and scroll down 100 pixels. With Move in hand, tap the cracked plot at Blue Lias, (3, 1), whose hint takes three lines. Then tap the middle of End season, or anywhere below that on the button.
- **Right answer.** The season ends, as it does for the same tap if the plot wasn't tapped first.
- **What it did.** The buttons jumped up 25 pixels under the finger, and it stayed the summer. A second tap worked. After `r2096 e b0`, Wait out the year and Undo lost a tap in the same way, and so did the lowest third of Barrier, which left Move in hand. No tap pressed the wrong button.

### For the owner to decide

1. **Should the advice put threatened homes first?** On Fossil Cliffs, `r2062 r4342 c03 e e e e` leaves three homes on cracks and 35 coins, which is enough to move them all. Ending the season would end the game, yet the advice is "Build a museum, well back from the brink, to take in the bones." That leaves 11 coins, so two homes can't be saved without Undo, and the next advice is to spend 6 more on steps. The three warnings do show throughout.
2. **Should the museum work in a light high-contrast theme?** With forced colors its case turns white. The collected bones are then cream on white, and the empty places can't be seen at all.
