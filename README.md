# The Retreating Fossil Coast

A turn-based game on a canvas. A plesiosaur lies under a seaside village, and only the sea can dig it out. Timber barriers trap the sand on one stretch of the coast and starve the next, so they steer the storms toward the bones, or toward your cottages.

You have 24 seasons to get all 25 bones into a museum, with 12 homes standing and no building on cracked ground. The move that clears the last crack wins at once, and cracks from the 24th season's storm don't count. Lose three homes and the villagers leave. There are four coasts to do it on.

It's written in Stet, whose pages are experimental. It has only been tried in Chromium.

    stet run --watch     # serves it at http://127.0.0.1:8080, and needs Node 22.15 or later
    stet prove           # proves the rules
    stet test --scripts  # runs the tests and the scripts in test/, many of them in Chromium
    stet release         # writes the site to site/dist

## The four coasts

| Coast | Its own rules |
|-|-|
| Fossil Cliffs | None |
| Chapel Bay | Chapel |
| Turning Sands | Turning drift |
| Wreckers' Cove | Chapel, turning drift, one barrier |

Each starts with a cliff of its own shape. All else is the same on every coast.

- **The chapel** stands at Crab Hole. It's a building, but not a home, and can't be moved. When it falls the game is lost, and if the third home falls with it, the ending is that the villagers leave. Whenever ending the season would crack its plot, except in the 24th, a notice stays in the window as the alarm does. Once it's on a crack there's no advice.
- **Turning drift.** In autumn and winter the sand drifts west, by the same rules mirrored. Storms break ties as they always do.
- **One barrier.** While one stands, another is refused.

**Coasts** lists all four, and every tab follows the choice. Each coast keeps its own game, with its Undo, and New game clears only that one. Each also keeps its best result, which has the most stars, and then the fewest seasons. A win counts the moment that it happens, and a best result never gets worse. A save from before there were four coasts is the game on Fossil Cliffs, and if it's won, that coast's best.

## Rules that the owner has settled

- A dug-out stretch goes on falling and uncovers nothing. That's why steering matters.
- The star for winning within 20 seasons holds until the 21st is ended.
- A game that can't be won any more plays on, and its advice may say that all is in hand.
- Whenever a warning ends "unless you move it", the advice is to move what's on cracked ground. Only a win that's there for the moving and the chapel's notice come first, and a doomed chapel means no advice.
- A barrier may stand below a crack, and outlasts the fall.
- A new version must never change the coast, coins or buildings of a game in progress. A save is only its moves, so new weather or prices mustn't apply to an old one.
- Pinching a touch screen magnifies the page without making its window smaller, so it can put the alarm or the notice out of view.
- The museum's picture is faint in a light high-contrast theme.

## How to play

Choose a tool, click the coast, and press **End season**. The row under the picture says what the season holds for each stretch, and pointing with a barrier shows what that would change. Anything can be undone until the season ends. The button says how many buildings will fall, and so does a red alarm. The chapel's notice hangs under it. Both are wholly in any window of 320 by 390 or more, with the browser's text at 16 to 24 pixels, wherever the page is scrolled. With large text in a small window they can lie over the masthead or the back row of plots, and a tooltip that would cover them isn't shown. A dialog can cover them, but no season ends behind one. If the village can't pay for a move, each warning but the chapel's gives the price and the coins in hand. The games are saved in the browser, and every tab plays the same one. If a tab has slept through another's moves or its choice of a coast, its first move only brings it up to date. A double click or a double tap on End season is one press, there too. The line above the buttons doesn't change while one is being pressed, so it can't move that from under a finger. If the browser's graphics restart, the picture comes back by itself.

| Tool | Key | Coins | What it does |
|-|-|-|-|
| Move | 1 | 8 | Rolls a cottage or the museum to another plot |
| Barrier | 2 | 8 | Holds 6 loads of sand, and starves the next stretch that the sand would drift to. Another click takes it down for nothing |
| Steps | 3 | 6 | Reach the bones and beaches of three stretches |
| Cottage | 4 | 20 | Has 2 beds, or 4 in the two rows nearest the brink |
| Museum | 5 | 24 | Takes in the bones that steps can reach |

When a season ends, the visitors pay, bones go to the museum, the sand drifts, cracked ground falls, and the storm makes new cracks, in that order. **How to play** has the details.

### Wait out the year

**Wait out the year**, or W, ends seasons one after another, up to the next spring or the game's end. It takes as long as ending one season does, costs nothing and can't be undone. A double click or a held key is one press.

**It stops early at a season that has a warning or the chapel's notice,** and the line under the picture says so. No building may fall, and the chapel's ground may not crack, unless the player was told first. A warning that's showing at the press has been given, so that season ends as it would by End season, and another press always goes on.

After a press that ended several seasons, the news has a line for each, until another season ends or a new game begins. A reload, a change of coast or another tab shows the last season alone.

## The rules that it keeps

These are proved, for every game that can be played, on every coast. Most of the claims are on `Game.play`, in site/src/rules/game.stet, which every move goes through. Two gaps are shared by several of the rules:

- **The page is only tested.** That covers whether a button or a key makes the right move, just once, and whether what's shown matches the rules.
- **Looking ahead is only partly proved.** The forecast, the advice, the chapel's notice and a wait each look ahead by ending seasons on a copy of the game, and their rules are proved of that copy. That the copy plays just as the real game does is only tested.

A rule that has a gap of its own ends with it.

- **Sand is conserved in whole loads.** The beaches and the bank offshore always hold 48 between them, and sand only moves when a season ends.
- **Protecting one stretch starves the next.** A beach with a barrier keeps its sand, up to 6 loads, and nothing lands on the next beach along the drift. Each beach with no barrier passes on half of its sand, rounded up. That lands on the first beach that isn't starved and has no full barrier. The drift is east, except in autumn and winter on Turning Sands and Wreckers' Cove. Only the player builds or removes a barrier, and Wreckers' Cove never has two.
- **Storms cut the least protected cliff first.** No cliff is cut while one with less sand is spared, unless that one is down to bedrock. A tie goes to the headland, and then to the west. Four loads shield a cliff. A storm makes as many cuts as its season's weather gives, if that many cliffs are exposed. Which weather each season has is only tested.
- **A threatened home always gets a turn's warning.** A building is lost just when you end a season while it's on a crack, and each home that goes is counted as lost. Nothing cracks during a turn, and no building or steps can be put on a crack. For 8 coins, any building but the chapel can move to any sound, empty plot.
- **The warnings are complete.** While the game is on, there's one for each building on a crack and no more, and the count in "3 buildings will fall" is exact. A warning ends "unless you move it" just when the building can be moved and the village has the coins. The advice never says that all is in hand if ending the season would fell a building. The rest of a warning's words, such as which home it names, are only tested.
- **The advice never spends the coins that could save a building.** While a building will fall and the village has 8 coins, any advice is to move what's on cracked ground, or to save the chapel. Whenever a warning ends "unless you move it", it's "Move what's on cracked ground before you end the season.", unless moving would win, or the chapel has its notice or is on a crack.
- **The chapel's crack is foretold.** The chapel stands on its plot until that falls, and there's never another. There's a notice just when ending the season would crack that plot, except in the 24th. So ending a season with no notice never dooms the chapel to fall in the next. While there's a notice, the advice is to get more sand onto Crab Hole, unless moving buildings would win. While the game is on, there's no advice just when the chapel is on a crack. The notice's words are only tested.
- **A wait keeps to the year, and skips no warning.** It ends seasons one after another, and never goes past the next spring. It stops short just when the game ends, or it comes to a season with a warning or the chapel's notice. It fells only buildings that were on a crack at the press. It cracks the chapel's plot only if the notice was up at the press, or in the game's last storm. Steps get no warning, so a wait doesn't stop to save them.
- **Each bone is found once and fills its own place.** No two bones lie under the same plot. A bone is found once its plot has fallen, and is never buried again. It's collected in the first later season that ends with a museum standing and steps in reach, and in no other way. That fills its own place and no other, and it's never lost.
- **The forecast is exact.** Its sand and its word for each stretch are what ending the season brings. That it allows for the move under the cursor is only tested.
- **Undo never takes back a season.** It drops the last move unless that ended one, and leaves the date, the sand, the cliff and the lost homes as they were.
- **A move is allowed just when it should be:** the game is on, its site is free and fit for it, and the village has the price in the table above. It then costs that price and puts up no building but its own. A refused move changes nothing. The coins never go below zero, no building hangs over the sea, and no list of moves makes the rules panic. Which reason a refusal gives is only tested.
- **The game ends as promised.** The third lost home ends it, and failing that so does the chapel's fall. Otherwise it's won just when a museum stands, with all 25 bones collected, 12 homes and no building on a crack. Once the 24th season has ended the cracks don't count, and a game that isn't won has run out. Counting the homes that stand is only tested.
- **A win is promised only when it's there.** The advice is "Move what's on cracked ground, and the game is won." just when cracks alone stand in the way of a win, none is under the chapel, and the village has 8 coins and a sound, empty plot for each building on one. That it looks at every plot once, and that making those moves then wins, are only tested.
- **A best result never gets worse.** A won game scores its stars and its seasons, and no other game scores. A score replaces its coast's best just when it has more stars, or as many in fewer seasons, and changes no other coast's. That each win is recorded, on its own coast, and then saved, is only tested.

These are only tested too: that nothing done on one coast changes another's game, the starting coasts, the visitors and their beds, the rest of the advice, the news, how long a wait takes, saving, and all that's drawn.

- site/src/rules/model.tests has a plain second version of the game. Random games are played in both, on each coast, and compared after every move and every wait. It borrows the almanac.
- The page tests read back the figures, the museum's shapes and some of the canvas's pixels. One wins a whole game by keys and clicks, and four have a pair of tabs play at once. Others try every control in a tab that's out of date, and the warnings and the arrow keys in small windows.
- That the alarm is in the window is only tested: at the top, middle and foot of the page, in eight windows from 320 by 390 up. The notice is tested so in six of them. So is that both keep clear of the focus, the arrow keys' plot and the tooltips. test/large-text.mjs looks for both at each size of text from 16 to 24 pixels, in twelve widths of window, and tries the focus and the tooltips with the largest text in the smallest window.
- Two presses in half a second are tried on both season buttons, by click, tap and keys, in a tab that's up to date and in ones that slept. Presses by finger and mouse are tried while the line above the buttons changes.
- test/graphics-restart.mjs crashes Chromium's graphics, once behind another tab, and compares the whole picture with what it was.
- Two saves from earlier versions, and the coast, coins and buildings of a game in its last season, are written out in tests.
- Another test shows that the sea uncovers just 9 bones if nobody steers it.

That holding Enter on Wait out the year is one press was only tried by hand, since a test's held key doesn't press a button again. So was a double click on End season that's slower than half a second. The storm's animation, the scenery, the way that the grains and ripples travel, the museum's colors and which bone's shape shows in a cliff were only checked by eye.

No rule relies on a check at run time, except that a save has to be a list of moves on the grid. That's checked as it's read, and one that isn't starts a new game on that coast alone. Best results are checked likewise, and start afresh if they can't be read. The page and the picture aren't proved free of panics.

## Where the brief was silent

- A town worth staying in is one of 12 homes that has lost fewer than three, and has no building about to fall.
- The weather is the same in every game, so the forecast is exact and a game is a puzzle. The stars, for losing no home and for winning within 20 seasons, are the reason to try again.
- A bone that nobody can reach waits on the shore. If the museum falls, its bones are kept for the next one.
- There are 16 names for cottages. After that they come round again with a number, so that a warning names just one home.
- A fall makes no sand. What leaves one end settles on the bank, which feeds the other.
- The weather gives the drift's direction, and arrows on the water show it, only on the coasts where it turns.
- A barrier is drawn at the side of its stretch that it starves. At the west side it starts a little way down the beach, to keep clear of any steps.
- Choosing a coast puts down the tool and cuts short any storm. If that coast's game has ended, its ending shows again.
- If another tab chooses another coast while New game is asking, a yes clears nothing.

## The code

site/src/rules has the game, and knows nothing of the page. site/src/picture draws it. The files beside them hold the page's state and views, starting from app.stet. Of a game, only the moves are saved, and they're replayed through the rules, so a damaged save can't break one. saves.stet keeps each coast's moves, the choice and the best results under separate keys, so a tab that's still running the version with one coast can't wipe the rest. The scripts in test/ drive the built site in Chromium, for the settings and faults that a page test can't cause.

It uses Stet's look, icons, dialogs, tooltips and shortcuts. It leaves out these parts:

- extra/data_table, since the figures under the picture have to line up with its stretches, and mustn't be sorted.
- extra/undo, since undoing is just dropping the last saved move, which also works after a reload.
- extra/zoomable, since a click on the coast builds, and its double click zooms. On a phone the picture scrolls sideways.
- widgets/menus and widgets/tabs, since the list of coasts also opens from a game's ending, and has several lines for each. It's a dialog.
- widgets/toasts, since a warning or the alarm mustn't be dismissed, and has to go just when the threat does.
