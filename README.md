# The Retreating Fossil Coast

A turn-based game on a canvas. A plesiosaur lies under a seaside village, and only the sea can dig it out. Timber barriers trap the sand on one stretch of the coast and starve the next, so they steer the storms toward the bones, or toward your cottages.

You have 24 seasons to get all 25 bones into a museum, with 12 homes standing. Lose three homes and the villagers leave.

It's written in Stet, whose pages are experimental. It has only been tried in Chromium.

    stet run --watch    # serves it at http://127.0.0.1:8080, and needs Node 22.15 or later
    stet prove          # proves the rules
    stet test           # runs the tests, many of them in Chromium
    stet release        # writes the site to site/dist

## How to play

Choose a tool, click the coast, and press **End season**. The row under the picture says what the season holds for each stretch, and pointing with a barrier shows what that would change. Anything can be undone until the season ends. The game is saved in the browser.

| Tool | Key | Coins | What it does |
|-|-|-|-|
| Move | 1 | 8 | Rolls a building to another plot |
| Barrier | 2 | 8 | Holds 6 loads of sand, and starves the next stretch to the east. Another click takes it down for nothing |
| Steps | 3 | 6 | Reach the bones and beaches of three stretches |
| Cottage | 4 | 20 | Has 2 beds, or 4 in the two rows nearest the brink |
| Museum | 5 | 24 | Takes in the bones that steps can reach |

When a season ends, the visitors pay, bones go to the museum, the sand drifts, cracked ground falls, and the storm makes new cracks, in that order. **How to play** has the details.

## The rules that it keeps

These are proved, for every game that can be played. The claims are in site/src/rules.

- **Sand is conserved in whole loads.** The beaches and the bank offshore always hold 48 between them.
- **Protecting one stretch starves the next.** A beach with a barrier keeps its sand, up to 6 loads. The next beach gains none, and loses half of its own unless it has a barrier too. That each season runs this drift with the village's barriers is only tested.
- **Storms cut the least protected cliff first.** No cliff is cut while one with less sand is spared, unless that one is down to bedrock. Four loads shield a cliff. A storm makes as many cuts as its force, if that many cliffs are exposed. How ties are broken, and that each season gets the almanac's force, are only tested.
- **A threatened home always gets a turn's warning.** A building is only lost when a season ends, and only from cracked ground. Nothing cracks during a turn, and nothing can be put on a crack. Each building on a crack is in the list of threatened ones, and 8 coins will move it to any sound, empty plot. That the page shows this list is only tested.
- **Each bone is found once and fills its own place.** No two bones lie under the same plot, a found bone is never buried again, and a collected one is never lost. The museum holds no bone that's still in the cliff, and bringing in a bone fills that bone's place and no other. That it takes a museum and steps to bring one in is only tested.
- A refused move changes nothing, the coins never go below zero, and no building hangs over the sea.

These are only tested: the prices, the visitors, the endings, the forecast, the advice and the news, saving, and all that's drawn. The page tests read back the figures and some of the canvas's pixels, and one wins a whole game by keys and clicks. Another test shows that the sea uncovers just 9 bones if nobody steers it. The storm's animation and the scenery were only checked by eye.

## Where the brief was silent

- Each fall uncovers a bone until its stretch has no more. After that a fall only costs land, which is why the sea needs steering.
- A town worth staying in is one of 12 homes that has lost fewer than three.
- The weather is the same in every game, so the forecast is exact and a game is a puzzle. The stars, for losing no home and for winning within 20 seasons, are the reason to try again.
- A bone that nobody can reach waits on the shore. If the museum falls, its bones are kept for the next one.
- A fall makes no sand. What leaves the east end settles on the bank, which feeds the west end.

## The code

site/src/rules has the game, and knows nothing of the page. site/src/picture draws it. The files beside them hold the page's state and views, starting from app.stet. Only the moves are saved, and they're replayed through the rules, so a damaged save can't break one.

It uses Stet's look, icons, dialogs, tooltips and shortcuts. It leaves out these parts:

- extra/data_table, since the figures under the picture have to line up with its stretches, and mustn't be sorted.
- extra/undo, since undoing is just dropping the last saved move, which also works after a reload.
- extra/zoomable, since a click on the coast builds, and its double click zooms. On a phone the picture scrolls sideways.
- widgets/toasts, since a warning has to stay for the whole turn.
