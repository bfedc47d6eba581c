# The Retreating Fossil Coast

This is a turn-based game for the browser. A plesiosaur lies under a seaside village, and only the sea can dig it out. Your timber barriers trap sand on one stretch of the coast and starve the next, so they steer the storms toward the bones, or toward your cottages.

It's written in Stet, whose pages are experimental, and has only been tried in Chromium. You need Node 22.15 or later.

    stet run --watch     # serves the game at http://127.0.0.1:8080
    stet prove           # proves the rules
    stet test --scripts  # runs the tests, many of them in Chromium
    stet release         # writes the site to site/dist

## How to play

You have 24 seasons to get all 25 bones into a museum, with 12 homes standing and no building on cracked ground. You win the moment that's so. Cracks from the 24th season's storm don't count. If you lose three homes, the villagers leave.

A win earns a star, losing no home earns another, and so does winning before you end the 21st season. The weather is the same in every game, so each coast is a puzzle.

Choose a tool, and click the coast to use it. If you slip, there's **Undo**.

| Tool | Key | Coins | What it does |
|-|-|-|-|
| Move | 1 | 8 | It rolls a cottage or the museum to any sound, empty plot. |
| Barrier | 2 | 8 | It traps the drifting sand. Another click takes it down for nothing. |
| Steps | 3 | 6 | They reach the bones and beaches of three stretches. |
| Cottage | 4 | 20 | It's a home with 2 beds, or 4 in the two rows nearest the brink. |
| Museum | 5 | 24 | It takes in the bones. |

The row under the picture forecasts the season for each stretch, and allows for the move that you're pointing at. When you're ready, press **End season** or E. The visitors pay, bones go to the museum, the sand drifts, cracked ground falls, and the storm makes new cracks, in that order. **Wait out the year**, or W, ends several seasons for nothing, and takes no longer than ending one. The game's own **How to play** explains the visitors.

### Your first two seasons

A new game on Fossil Cliffs has 40 coins, and Samphire Cottage stands on a crack at Seal Point.

1. Click the cottage, and point at the back row of East Head, on the far right. The hint says "Move it here for 8 coins. It's 4 rows back at East Head." Click there.
2. Choose **Museum**, and point at the back row of West Ness, on the far left. The hint says "Build the museum for 24 coins. It's 3 rows back at West Ness." A click gives "Built the museum at West Ness."
3. Press **End season**. You now have 14 coins, and 1 bone of 25.
4. The fall has uncovered another bone. Choose **Steps**, and point at Seal Point. The hint says "Build steps at Seal Point for 6 coins." A click gives "Built steps at Seal Point."
5. Press **End season**. It's the autumn of year 1, and you have 18 coins, 2 bones and 4 homes.

### The four coasts

**Coasts** lists them. They differ only in the shape of their cliffs, and in these rules.

- On **Fossil Cliffs** there are no more rules.
- On **Chapel Bay** a chapel stands at Crab Hole. It's a building but not a home, and can't be moved. If it falls you lose, and if your third home falls with it, the ending is that the villagers leave.
- On **Turning Sands** the sand drifts west in autumn and winter, by the same rules mirrored. Otherwise sand always drifts east.
- **Wreckers' Cove** has the chapel and the turning drift, and refuses a second barrier while one stands.

## What's proved

The tools' prices, the endings and the coasts' own rules above are proved for every game that can be played, and so are the rules below. `Game.play`, in site/src/rules/game.stet, has its claims under the first six, in this order.

- **Sand is conserved in whole loads.** The beaches and the bank offshore always hold 48 between them, so a fall makes no sand. It only moves when a season ends. What leaves one end settles on the bank, which feeds the other.
- **Protecting one stretch starves the next.** A beach with a barrier keeps its sand, up to 6 loads, and nothing lands on the next beach along the drift. A beach with no barrier passes on half of its sand, rounded up. That lands on the first beach that isn't starved and has no full barrier. Only the player builds or removes a barrier, so one outlasts a fall, and it may stand below a crack.
- **Storms cut the least protected cliff first.** No cliff is cut while one with less sand is spared, unless that one is down to bedrock. A tie goes to the headland, and then to the west, whichever way the sand drifts. Four loads shield a cliff. A storm makes as many cuts as its weather gives, if that many cliffs are exposed.
- **A threatened home always gets a turn's warning.** A building is lost just when you end a season while it's on a crack, and each home that goes is counted as lost. Nothing cracks during a turn, and no building or steps can be put on a crack.
- **Each bone is found once and fills its own place.** No two bones lie under the same plot. A bone is found when its plot falls, and is never buried again. It waits on the shore until a later season ends with a museum standing and steps in reach. It then fills its own place, and is never lost, even if the museum falls.
- **A move is allowed just when it should be.** The game has to be on, the site free and fit, and the price in hand. The move then costs that price, and puts up no building but its own. A refused move changes nothing. The coins never go below zero, no building hangs over the sea, and no list of moves makes the rules panic.
- **Undo never takes back a season.** It drops the last move unless that ended one, and leaves the date, the sand, the cliff and the lost homes as they were.
- **The forecast is exact.** Its sand and its word for each stretch are what ending the season brings.
- **The warnings are complete.** While the game is on, there's one for each building on a crack and no more, and the count in "3 buildings will fall" is exact. A warning ends "unless you move it" just when the building can be moved and the village has the coins.
- **The chapel's crack is foretold.** The chapel stands until its plot falls, and there's never another. There's a notice just when ending the season would crack that plot, except in the 24th. So ending a season with no notice never dooms the chapel to fall in the next.
- **The advice puts safety first.** It never says that all is in hand while a building will fall. While the game is on, the first of these that fits decides it.
  1. If the chapel is on a crack there's no advice, and otherwise there's always some.
  2. It's "Move what's on cracked ground, and the game is won." just when cracks alone stand in the way, and there are coins and a sound, empty plot for each building on one.
  3. If the chapel has its notice, it's to get more sand onto Crab Hole.
  4. If a warning ends "unless you move it", it's "Move what's on cracked ground before you end the season."
- **A wait keeps to the year, and skips no warning.** It ends seasons up to the next spring. It stops short just when the game ends, or at a season with a warning or the chapel's notice. One that's showing at the press has been given, so that season ends. A wait fells only buildings that were on a crack at the press, and cracks the chapel's plot only if the notice was up then, or in the game's last storm. Steps get no warning, so it doesn't stop for them.
- **A best result never gets worse.** Only a won game scores. Its score replaces its coast's best just when it has more stars, or as many in fewer seasons, and changes no other coast's.

## What's only tested

The proofs leave these gaps, which tests cover.

- **The page is only tested.** That covers whether a button or a key makes the right move, and whether what's shown matches the rules. The page and the picture aren't proved free of panics.
- **Looking ahead is only partly proved.** The forecast, the advice, the notice and a wait are proved of a copy of the game. That the copy plays as the real game does is only tested.
- **Some of what feeds the rules is only tested.** That's the starting coasts, each season's weather, the visitors and their beds, the count of homes, and the list of plots that the advice looks through.
- **Some of what follows from them is only tested.** That's the news, the rest of the advice, the reason for a refusal, the other words of a warning or the notice, and that a promised win does come.

site/src/rules/model.tests plays random games beside a plain second version of the rules, which borrows only the moves and the weather. The storm's animation, the scenery, the drifting grains and ripples, the museum's colors and which bone shows in a cliff were only checked by eye.

The rules in the next three lists aren't proved, and rest on tests.

### Warnings and presses

- End season and a red alarm both say how many buildings will fall, and the chapel's notice hangs under the alarm. If the village can't pay for a move, each warning but the chapel's gives the price and the coins in hand.
- The alarm and the notice are wholly in any window of 320 by 390 or more, with text of 16 to 24 pixels, wherever the page is scrolled. They keep clear of the focus and the arrow keys' plot, and a tooltip that would cover them isn't shown. With large text in a small window they can lie over the masthead or the back row of plots.
- A dialog can cover them, but no season ends behind one.
- A double click, a double tap or a held key is one press of End season or Wait out the year.
- The hint above the buttons doesn't change while one is being pressed, so it can't move that from under a finger. It says when a warning has stopped a wait.

### Saves and tabs

- The browser keeps each coast's game, with its Undo, and its best result. Nothing done on one coast changes another's game, and New game clears only that game.
- A win counts toward the best result the moment that it happens.
- Every tab plays the same game on the same coast. If a tab has slept through another's moves or its choice of a coast, its first press only brings it up to date, even if that's a double click.
- Choosing a coast puts down the tool and cuts short any storm. If that coast's game has ended, its ending shows again. If another tab chooses another coast while New game is asking, a yes clears nothing.
- A save is checked as it's read, and one that isn't a list of moves on the grid starts a new game on that coast alone. Best results that can't be read start afresh. No other rule relies on a check at run time.
- A save from before there were four coasts is the game on Fossil Cliffs, and if it's won, that coast's best.

### What's shown

- After a wait of several seasons, the news has a line for each, until another season ends or a new game begins. A reload, a change of coast or another tab shows the last season alone.
- There are 16 names for cottages. After that they come round again with a number, so that a warning names just one home.
- Only where the drift turns does the weather give its direction, and do arrows on the water show it.
- A barrier is drawn at the side of its stretch that it starves. At the west side it starts a little way down the beach, clear of any steps.
- If the browser's graphics restart, the picture comes back by itself.

## What the owner has settled

The owner has settled the star for a quick win, the order of the advice and barriers below cracks, as they're given above. These are settled too.

- A dug-out stretch goes on falling and uncovers nothing, which is why steering matters.
- A game that can't be won any more plays on, and its advice may say that all is in hand.
- When no move can be paid for and nothing else needs advising, the advice is still to move what's on cracked ground.
- A new version must never change the coast, coins or buildings of a game in progress. A save is only its moves, so new weather or prices mustn't apply to an old one.
- Pinching a touch screen can put the alarm or the notice out of view.
- The museum's picture is faint in a light high-contrast theme.

## The code

site/src/rules has the game, and knows nothing of the page. site/src/picture draws it. The files beside them hold the page's state and views, starting from app.stet.

- saves.stet keeps each coast's moves, the choice of a coast and the best results under separate keys, so a tab that's still running the version with one coast can't wipe the rest. A game is replayed from its moves, so a damaged save can't break a rule.
- session.stet makes the moves, playback.stet plays their storms out, and last_press.stet remembers them for the news. one_press.stet has the guards against a double press.
- warnings.stet, advice.stet and news.stet put the game into words.
- Tests write their games in the short form that rules/examples.tests explains, and work the page through player.tests. The scripts in test/ drive the built site in Chromium, for what a page test can't cause.

The page uses Stet's look, icons, dialogs, tooltips and shortcuts, and leaves out these parts.

- extra/data_table would sort the figures under the picture, which have to line up with its stretches.
- extra/undo isn't needed, since dropping the last saved move also works after a reload.
- extra/zoomable zooms on a double click, and a click on the coast builds. On a phone the picture scrolls sideways.
- widgets/menus and widgets/tabs don't suit the list of coasts, which has several lines for each and also opens from a game's ending.
- widgets/toasts can be dismissed, and a warning has to go just when the threat does.
