# Draining Bubble Colors

This is a puzzle for people who like clearing groups of tiles. Its grid is wrapped around a soap bubble. When you clear a patch of one color, the cells above it drain into the gap, and each takes one step through a cycle of colors for every row that it falls. You have to empty the bubble before your moves run out, or it pops.

There are 24 numbered bubbles, of which the first three are lessons, and a new one each day. Free play blows as many more as you like.

## Run it, and win bubble 1

You need Stet, and Node 22.15 or later. Stet's pages are experimental, and this one has only been tried in Chromium.

1. Run `stet run --watch` in this folder, and open http://127.0.0.1:8080. A first visit shows bubble 1, with 5 moves left.
2. Find the map that's headed "Unrolled", which shows the whole bubble laid flat. Point at one of its three blue patches. The second map previews the move: the gold cells above will fall one row and turn rose.
3. Click that patch, and let the cells land. Do the same with the other two blue patches.
4. Every cell is now rose, so point at any of them and click. The page says "You emptied it in 4 moves", and gives you three stars.

With a finger, tap once to preview and again to clear. You can play on the bubble itself too, and drag to turn it. On a keyboard, the arrows move, Enter clears, U undoes, H gives a hint and R restarts.

## Words that the rules use

- A **try** is one attempt at a bubble, from its full board to a win or a pop. It's **unaided** if it has had no hint.
- A **kept try** is the unfinished try that the browser saves for a bubble, so that you can come back to it.
- **Par** is the length of the page's own solution to a bubble, which isn't always the shortest.
- A **challenge** is a try with fewer moves than its bubble usually allows.
- The **shelf** is the dialog that the Bubbles button opens, where you choose what to play.
- A **free bubble** is one that you make by pressing Blow on the shelf. It's named by a **code**, such as M4T-2718.

## The rules

Each subject lists what's proved, and then what's only tested. A proof holds for every board and every game, but stops at the rules and the preview. That the page calls them rightly, and shows and stores their answers, is only tested. So is the last step inside the rules, where `Sitting` passes a tap, an undo or a hint on to the game.

### Moves

These are proved:

- A tap clears exactly one patch, which is every cell of that color that's joined to the tapped one by a side, including across the back. A single cell is a patch, no cell or patch is counted twice, and a tap on any cell of a patch leaves the same board.
- A cell falls one row for each cleared cell below it, and stays in its column. Its color advances by exactly that many steps, wrapping around the cycle, and no board can hold a color from outside its cycle.
- A move does just what its preview worked out, and costs one move. A tap on no cell, or after the try has ended, changes nothing.
- A preview gives a cell a bead exactly when it will fall, with the number of rows and the color that it will land with. It works out exactly where those cells land, and any mark on a cell or a bead is the one for its color.
- The bubble pops exactly when the moves are used up and cells remain, so the last move can still win.
- The handler that hears a pen or a finger leave never takes its preview away.

These are only tested:

- The beads and marks reach the canvas, and the second map frames the cells that fell.
- Only the patch that's being previewed can be cleared. A click, a tap or Enter on any other previews it.
- Clicks are ignored while cells fall, and for half a second after a bubble appears or a dialog closes, so a double click costs no extra move.

### Undo, hints and restarts

These are proved:

- Undo takes back the last tap and gives back its move, until the try has ended. A pop is final, and no undo washes out a hint.
- A hint's route wins, once the moves that it names have been taken back. A later hint never turns back someone who has followed it.
- A restart begins a fresh, unaided try, even after a hint or a watched solution, since the owner counts learning a route as fair play.
- Undo brings a restarted try back whole, until the new try's first move or hint. A second restart changes nothing. A try that had ended, or was showing the solution, never comes back.

These are only tested:

- A hint asks for few undos. Its search can miss a route, so after random openings, about one in twenty of the hints that ask for an undo don't need one.
- When H or U rings a patch, Enter clears it.
- After a pop, the page offers to play its solution.

### Stars, bests and challenges

These are proved:

- A win earns one star, two if it was unaided, and three if it also made par. A watched solution isn't a win, and earns none.
- A bubble keeps the most stars that it has earned, and its best, which is the fewest moves of its unaided wins. No result makes either worse, or changes another bubble's. Pooling two tabs' results keeps the better of each.
- One move fewer is offered after every win over par, and after nothing else, since the page knows no way to beat par. It begins a challenge: a fresh, unaided try at the same bubble, with one move fewer than the win took. The page's solution wins it.
- No tap, undo, restart or watched solution changes how many moves a challenge began with.

These are only tested:

- The total of 72 stars counts just the numbered bubbles.
- A challenge's heading says "Challenge". Play again gives the usual moves, and Try again keeps the shorter counter.

### The bubbles

These are proved:

- Every bubble holds a sequence that clears it in time, and playing it wins. This is checked on every call, since a bubble is made only once its solution has been played through.
- A free bubble is full, and has its code's size and colors. Gentle allows par plus three moves. Tricky allows par plus one, and always clearing the largest patch loses. Fiendish allows just par, and always leaving the fewest patches loses too. This is checked on every call, by a search that's proved to try every way of breaking a tie.
- Every code reads back as itself, and no other text reads as a code. No two bubbles are saved under the same name, and no two days, nor any two codes, have the same seed.
- Blow draws a code of the chosen kind that has no stars and no kept try, unless every code of that kind has.

These are only tested:

- A code gives a size, 3 to 5 colors, a difficulty and a number from 1 to 999999. Small is 8 columns by 4 rows, Medium is 10 by 5, and Large is 12 by 5. The shelf's field takes a code in either case, with spaces around it, and refuses anything else.
- The choices for Blow begin as Medium, 4 colors and Tricky. They're saved as they're made, and no code or link changes them. After a free bubble, Next bubble blows another of the kind that was won.
- The daily bubble changes at the player's own midnight. An earlier day's that's still being played keeps its own date, and its stars count for that day.
- Always clearing the largest patch loses every numbered bubble but 6, 7, 8 and 11, where breaking the ties well can win. A daily bubble is chosen to punish that habit too, but isn't guaranteed to.
- The generator comes up with a bubble. It tries at random, and nothing proves that it ends. The tests try every numbered bubble and several hundred dates.
- A code gets its bubble within two seconds. The slowest that's known took 0.6 s on a computer, and no phone has been timed. If its 40 candidates all fail, a code shares the bubble of its kind's number 1, as two of the first 60,000 S3F codes do.
- A bubble is the same for everyone, always, since a save only names it. The tests pin all 24, thirteen months of daily ones and 2,700 free ones, and see that those days and codes differ.

### Links and My list

These are proved:

- A link leads to just the bubble that it names, unless that's a day after today.
- My list, on the shelf, has just the free bubbles and earlier daily ones that have stars or a kept try. The free ones come first, latest played first, and then the days, newest first.

These are only tested:

- Copy link gives an address that ends in `?bubble=` and a number, a date or a code, and never names a challenge. If the browser won't copy it, the page shows it.
- Opening a link is like choosing that bubble on the shelf. A link to a later day or to no bubble, such as `007`, says so and opens the game that was played last. The page then takes the link out of its address.
- My list has no bubble twice, and shows ten more at each press of More.

### Kept tries

These are proved:

- A kept try comes back as it was, with its counter, all that can be undone, its help, the last hint's route and any offer to undo a restart.
- A bubble opens afresh, with its usual moves, if its last try had ended, was showing the solution, or was a challenge with no move, no hint and no restart to undo.
- Saving one bubble's try changes no other's. It makes that bubble the latest played, and leaves the others in order. Opening a bubble loses no kept try.
- A bubble is marked on the shelf just while its unfinished try has a move or a hint, so a restart takes the mark away.

These are only tested:

- A reload opens the game that was played last, even if it had ended or was a challenge that hadn't begun. Opening a bubble counts as playing it.
- Back and Forward show what a reload would, with any dialog closed.
- Choosing the bubble that's on the screen goes straight back to its unfinished try, and counts as playing it. That's so even for a challenge that hasn't begun, which a link would leave for the ordinary bubble.
- A hint's ring isn't drawn again until Hint is pressed, and a screen reader calls the shelf's mark "in progress".

### Several tabs, and a full storage

The stars, bests, kept tries, choices and muting are saved in the browser and shared by its tabs, but each tab goes on with its own game. A tab's try is **overtaken** once another tab has kept, changed or ended that bubble's kept try.

These are proved:

- A try with a move or a hint is seen to be overtaken once another tab's save has ended it, or has other taps or other help. It never is by its own save.
- Starting afresh, by Play again, One move fewer, Restart, Try again or Watch a solution, leaves a try that another tab has kept since. It doesn't bring back one that the other tab has ended, and with no other tab it's saved as usual.
- A save that goes in late can't replace a different try that another tab has kept meanwhile. Nor does it become the game that was played last once another tab has saved, unless that game is the very try that it replaces.

These are only tested:

- Where two tabs play one bubble, the later move, hint or undo is kept. The compiler checks that nothing else calls the save that replaces any kept try.
- Choosing an overtaken bubble on the shelf opens it as it would from another bubble, even if the other tab's try has come and gone. A tab that slept goes by what's kept now, so it misses such a try.
- After starting afresh from an overtaken try, a reload shows the fresh board. The offer to undo such a restart lasts only while it's on the screen.
- However long a bubble takes to open, or a hint to find, what another tab saves meanwhile lasts. That relies on how soon Chromium tells a tab of the others' saves.
- Whatever the browser had no room for goes in with that tab's next save that works, of any kind. Until then it lasts as long as the tab isn't reloaded.

### Older versions of the page

The first two of these are only tested, and the others have no test.

- The first version saved only one game, which is taken in as a kept try.
- Stars from before free play have no best, until the bubble is won again unaided.
- An open tab of the version that had kept tries but no free play can't save its moves, and says so. After a rollback, that version forgets the order in which bubbles were played, but keeps the bests and the free bubbles' stars and tries.
- The version just before One move fewer opens a saved challenge as an ordinary try. An open tab of it can't save its tries while a challenge is saved, and says so. After a rollback, its next save makes them all ordinary.

### Screens and sound

These are only tested:

- On a phone 360 by 740, every cell of the unrolled map is at least 24 pixels each way, with the bubble in view.
- In a high-contrast theme, dark or light, the maps and the key keep their colors and marks, and the maps have a dark ground. The shelf's current bubble and chosen kind take the theme's highlight.
- A muted page starts no note.

Nothing checks the bubble's film, the spray, or what the notes sound like.

## Known limits

- Once the notice that changes couldn't be saved is dismissed, it stays dismissed, though later moves go unsaved too.
- Mute lets the notes of a move that has been made finish, which takes about a second after a win.
- A phone on its side has small cells. At 740 by 360, those of bubble 24's map are 14 by 17 pixels.
- A browser has no lock on its storage, so two tabs that save within a few milliseconds can lose one save.

## Working on the code

    stet prove           # proves the claims
    stet test --scripts  # runs the tests, many of them in Chromium, and the Python scripts
    stet release         # writes the site to site/dist

Finding a patch, a fall, a tap, an undo and replaying a saved game are proved to end without a panic, and a hint's search is proved to end. The other proofs hold whenever the code finishes. Many assume that playing a solution through finishes, which is proved too, unless it runs out of stack. After every event of a page test, three more claims check that a hint on the screen has been counted, begins a way to win, and has its route remembered.

| Where | What it has |
|-|-|
| site/src/rules/ | These are the rules, with their claims and tests. `board`, `patch`, `fall` and `game` make a move, and `tries` and `sitting` add help and restarts. `bookmark`, `games`, `record` and `bests` are what's stored, and `saving` proves what comes back. `levels` names the bubbles, and `blower` and `free` make them. |
| site/src/picture/ | This projects the grid onto the bubble, times a fall and paints. |
| site/src/state/ | `play` has the game on the screen, `opening` opens bubbles, and `saved` has the storage. Read `long_work` before you change when anything is saved. |
| site/src/views/ | These are the canvas, the maps, the panel and the dialogs. A new dialog needs a case in `state/dialogs`, and a `DialogFrame`. |
| site/src/*.tests | These test the page, with a file for each subject. They share steps from `helpers`, saves from `stored`, and whole games from `rules/samples`. |
| test/ | These scripts try the built site on what Stet's test tabs can't do, such as a pen, Back, a busy tab and forced colors. They share `chromium.py`. |

The page uses Stet's look, icons, dialog, toasts, tooltips, shortcuts and extra/gestures. It leaves some parts that might have fitted. extra/undo would keep the history outside `Game`, whose claims tie it to the move counter. widgets/list_keys moves along one axis, and the map has two. extra/data_table sorts and pages rows of columns, and My list is buttons in one fixed order. widgets/tabs would hide two of the shelf's three parts. A bad link is explained above the bubble and not in a toast, so that the words stay until the player goes on.
