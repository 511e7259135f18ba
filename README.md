# Draining Bubble Colors

A puzzle wrapped around a soap bubble. Clear a patch of one color, and the cells above it drain into the gap, each taking one step through a cycle of colors for every row that it falls. Empty the bubble before your moves run out, or it pops.

There are 24 bubbles, of which the first three are lessons, and a new one each day. Free play blows as many more as you like, and any bubble can be shared by a link. After a win over par, One move fewer challenges you to do better.

- **Point** at a patch to preview its fall, and **click** to clear it. With a finger, tap once to preview and again to clear.
- **Drag** to turn the bubble, or play on the unrolled map, which shows all of it at once.
- On a keyboard, the **arrows** move, **Enter** clears, **U** undoes a move or a restart, **H** gives a hint and **R** restarts.

It's written in Stet, whose pages are experimental. This one has only been tried in Chromium. Running it needs Node 22.15 or later.

    stet run --watch     # serves it at http://127.0.0.1:8080
    stet prove           # proves the claims
    stet test --scripts  # runs the tests, many of them in Chromium, and seven with Python
    stet release         # writes the site to site/dist

## The rules, and what's proved

These are proved for every board and every game, except where one says otherwise. The proofs cover the rules and the preview. That the page calls them rightly, and shows and stores their answers, is only tested. That includes the last step inside the rules, where `Sitting` passes a tap, an undo or a hint on to the game.

### Playing

- **A cell's color advances by exactly the number of rows that it fell,** wrapping around the cycle. It falls one row for each cleared cell below it, and a cell with none below it keeps its place and its color. No board can hold a color from outside its cycle.
- **A tap clears exactly one patch:** every cell of that color that's joined to the tapped one by a side, including across the back, and no other. A tap on any of its cells leaves the same board, and no cell or patch is counted twice.
- **Every bubble holds a sequence that clears it in time,** and playing that sequence wins. This is checked on every call: a bubble is made only once its solution has been played through.
- **A move does just what its preview worked out,** and costs one move. A tap on no cell, or after the game has ended, changes nothing.
- **A preview is right.** A cell gets a bead exactly when it will fall, with the number of rows and the color that it will land with. Any mark that's painted on a cell or a bead of the bubble is the one for its color. The places where the falling cells land are worked out exactly. That the beads and marks reach the canvas, and that the second map frames those places, is only tested.
- **The bubble pops** exactly when the moves are used up and cells remain, so the last move can still win.
- **Undo** brings back the board from before the last tap, and gives back the move. It works whenever there's a tap to take back and the game hasn't ended, and never afterward.
- **A hint's route wins,** once the moves that it names have been taken back. A later hint never turns back someone who has followed it. That a hint asks for few undos is only tested.
- **A restart begins a fresh, unaided try, and Undo brings back the unfinished one whole,** until the new try's first move or hint. A second restart changes nothing. A try that had ended, or was showing the solution, never comes back, and no undo washes out a hint.
- **Lifting a pen or a finger away leaves its preview alone.** This is proved of the one handler that hears it leave. That the second tap then clears the patch is only tested.

### Stars, bests and challenges

- **Stars:** a win earns one, two if it took no hint, and three if it also made par. A watched solution earns none. A bubble keeps the most that it has earned, and a result changes no other bubble's stars. Pooling two tabs' stars lowers neither's.
- **A best** is the fewest moves of a bubble's unaided wins. No other try changes it, and no result loses it or makes it worse. Pooling two tabs' bests keeps the better of each.
- **A challenge is offered after every win over par, and after nothing else.** A watched solution isn't a win. The challenge is a fresh, unaided try at the same bubble, with one move fewer than the win took, and the page's solution wins it. No tap, undo, restart or watched solution changes how many moves it began with. Like any try, it can't lower stars or worsen a best. That Play again gives the usual moves is only tested.

### Saved games

- **A saved game comes back as it was,** with its counter, all that can be undone, the help that it had, the last hint's route and any offer to undo a restart.
- **A bubble opens afresh, with its usual board, par and moves,** if its last try had ended, was showing the solution, or was a challenge that was left before it began.
- **Saving one bubble's try changes no other's,** and opening a bubble loses no kept try. A bubble is marked just while its unfinished try has a move or a hint.
- **A save that was refused or held back can't later replace a different try** that another tab has kept meanwhile. Nor does it become the game that was played last once another tab has saved, unless that game is the very try that it replaces. That such saves all go in with the next one that works is only tested.
- **Starting afresh leaves a try that another tab has kept since,** and doesn't bring back one that it has ended. With no other tab, it's saved as usual.
- **A try with a move or a hint is seen to be overtaken** once another tab's save has ended it, or has other taps or other help. It never is by its own save. That the shelf then opens the kept try, and notices one that came and went, is only tested.

### Free play, links and the list

- **A free bubble is full, and as hard as its difficulty says.** It has its code's size and colors, and par plus three moves if it's Gentle, par plus one if Tricky, and just par if Fiendish. Always clearing the largest patch loses a Tricky or a Fiendish one, and always leaving the fewest patches loses a Fiendish one, however ties are broken. This is checked on every call, by a search that's proved to miss no tie.
- **Every code reads back as itself,** and no other text reads as a code. No two bubbles are saved under the same name. Allowing for case and spaces is only tested.
- **A link leads to just the bubble that it names,** unless that's a day after today. Writing the link, and reading the address and the clock, is only tested.
- **My list has just the free bubbles and earlier daily ones that have stars or a kept try.** The free ones come first, latest played first, and then the days, newest first. Saving a bubble makes it the latest played, and leaves the others in order. That none is listed twice is only tested, as is More.
- **Blow draws a code of the chosen kind that isn't in My list,** unless all 999,999 of that kind are.
- **No two days have the same seed for their bubble, nor do any two codes.** That the bubbles differ is only tested, for thirteen months and 2,700 codes. A rare code does share another's bubble, as the next section says.

Finding a patch, a fall, a tap, an undo and playing a saved game again are proved to end without a panic. The search for a hint is proved to end. The other proofs hold whenever the code finishes. Many assume that playing a solution through finishes, which is proved too, unless it runs out of stack. It goes one call deeper for each tap.

## What's only tested

- **That the generator comes up with a bubble.** It tries at random until it has enough, and nothing proves that it ends. The tests try every numbered bubble, and several hundred dates.
- **That every code gets a bubble, within two seconds.** A code tries at most 40 candidates, and if they all fail it shares the bubble of its kind's number 1. A test finds all 27 of those. Two of the first 60,000 S3F codes fall back like that. test/blowing.py times every kind on the built site. On the machine that this was written on, most took under 0.1 s, and the slowest code found took 0.6 s. No phone has been timed.
- **That the bubbles stay the same.** Saved stars and games name only their bubble, so site/src/rules/golden/offered.txt pins all 24 and some daily and free ones. Hashes pin every day from January 2027 to January 2028, and a hundred codes of each kind. Three of the older bubbles and 54 free ones are checked in the browser too.
- **That the move which is made is the one on the screen.** Generated mixes of mouse, finger and keyboard compare each move with the preview from before it. Stet's test tabs have no pen, so test/pen.py taps the built site with one.
- **What the page does with the rules:** where a click lands, however the bubble is turned, the colors and the marks' shapes on the canvas, the animation, the maps, the wording, gestures, keys, saving, links and the layout. Stet's test tabs always copy, so test/uncopied.py tries a browser that won't. They can't read a style, so test/dismiss.py measures the contrast of a notice's Dismiss button. After every event of a page test, three claims check that a hint on the screen has been counted against the stars, that its ringed patch begins a way to win, and that its route has been remembered.
- **That the handlers save each change, on top of what's stored now.** The tests have several tabs, a full storage, and what the page's earlier version saved. The compiler checks that only a move, a hint or an undo calls the save that replaces any kept try. A browser has no lock on its storage, so two tabs that saved within a few milliseconds could still lose one save. A save comes only of a click, a tap, a key or opening a link, or goes in late at a Back or Forward, so one player can hardly do that.
- **That long work wipes out no other tab's save.** A tab hears of the others' saves only between events. So the page saves before it blows a bubble or looks for a hint, and holds any later save until a few events have passed, which is enough in Chromium. test/meanwhile.py makes a move during a link, a code, a numbered bubble and a hint.
- **That Back and Forward show what a reload would.** Stet's test tabs load the page afresh, so test/back.py returns to pages that Chromium has kept alive.
- **That the page can be played in a high-contrast theme.** test/high_contrast.py reads the pixels of the maps, the key and the words, with Chromium's dark and light forced colors.
- **That a muted page starts no note,** through a move, a win, a pop and a solution, and that an unmuted one does. A fake speaker listens.

Nothing checks the film, the spray, or what the notes sound like.

## What the brief left open

- A single cell is a patch, so only the counter can end a game. Columns never slide sideways.
- Undo is free during a game, but a pop is final. After one, the page offers to play its solution.
- Clearing a bubble earns one star, two if that try took no hint, and three if it also made par. Watching the solution earns none.
- Par is the length of the page's own solution, which isn't always the shortest. A hint's search can miss a route too, so it may ask for an undo that wasn't needed.
- Always clearing the largest patch loses every numbered bubble but 6, 7, 8 and 11, which can be won that way by breaking the ties well. The daily one is chosen to punish it too, but it's not guaranteed to.
- Only the patch that's being previewed can be cleared. A click, a tap or Enter on any other previews it, as when it has just fallen under a resting mouse.
- Clicks are ignored while cells are falling, so that a double click costs one move. They're also ignored for half a second after a bubble appears or a dialog closes, so that a double click on a button costs none.
- The daily bubble changes at the player's own midnight, and its stars aren't part of the total. Its heading shows its own date, since a reload can resume an earlier day's.
- The stars, the bests, the tries, the choices and the sound setting are kept in the browser, and shared by its tabs. The lone game that the page's earlier version saved is taken in as a kept try.
- Stars, bests, tries, choices and muting that the browser had no room for go in with that tab's next save that works, of any kind. Until then they last as long as the tab isn't reloaded. Such a try is dropped if another tab has changed that bubble's kept try meanwhile, and isn't the game that was played last if another tab has played since.

## Kept tries, and undoing a restart

- Each bubble keeps its unfinished try. Opening it, from the shelf or by Next bubble, brings back its moves, what can be undone, its help and the last hint's route, which the next hint keeps to. The ring isn't drawn again until Hint is pressed. A try that had ended, or was showing the solution, starts afresh.
- The shelf marks each bubble whose unfinished try has a move or a hint. A screen reader calls it "in progress".
- A reload opens the game that was played last, even if it had ended. Opening a bubble counts as playing it.
- Back and Forward show that game too, with any dialog closed. No Back, Forward, link or fresh board loses a try that was made elsewhere, and Back, Forward and the shelf never take back a saved pop or wash out a saved hint.
- However long a bubble takes to open, or a hint to find, what another tab saves meanwhile lasts.
- Where two tabs play the same bubble, each goes on with its own game, and the later move, hint or undo is kept.
- Choosing the bubble that's on the screen goes straight back to its unfinished game. If another tab has since ended or changed that bubble's kept try, it opens as it would from another bubble. Either way it counts as playing it. A tab that slept goes by what's kept now, so it misses a try that was both begun and ended meanwhile.
- Play again, One move fewer, Restart, Try again and Watch a solution leave a try that another tab has kept since. It stays kept until this tab makes a move, takes a hint or undoes. A reload opens the fresh board meanwhile. If another tab had changed or ended the try that was restarted, the offer to undo that lasts only while it's on the screen.
- After an unfinished try is restarted, Undo brings it back whole. Unless another tab plays on, the offer lasts through a reload or a visit to another bubble, until the new try's first move or hint. Meanwhile R does nothing, and the shelf doesn't mark that bubble. A try that had ended, or was showing the solution, is never brought back.

## Free play, links and bests

- A free bubble is Small (8 columns by 4 rows), Medium (10 by 5) or Large (12 by 5), and has 3, 4 or 5 colors. Gentle allows par plus three moves. Tricky allows par plus one, and always clearing the largest patch loses. Fiendish allows just par, and always leaving the fewest patches loses too. Those hold however ties are broken.
- Its code, such as M4T-2718, gives the size, the colors, the difficulty and a number from 1 to 999999. Every code names a bubble, which is the same for everyone, always. Its stars aren't part of the 72.
- Blow draws a code that isn't in the player's list, and so does Next bubble, which keeps to the kind that was just won. The choices begin as Medium, 4 and Tricky. They're saved as they're made, and no code or link changes them.
- The shelf's field takes a code in either case, with spaces around it. It refuses anything else, even a bubble's number or date.
- A link ends in `?bubble=` and a code, a number or a date, and opening it is like choosing that bubble on the shelf. A link to a later day or to no bubble, such as `007`, says so and opens the game that was played last. The page then takes the link out of its address, so a reload is like any other.
- The list has the free bubbles with stars or a kept try, even one that's set aside, latest played first. Then it has such daily bubbles from before today, newest first. It shows ten more at each press of More, and drops nothing for its age.
- A bubble's best is the fewest moves of its unaided wins. Stars from before there were bests have none. Bests last through other tabs and a full storage, as stars do.
- The version before free play leaves bests and free bubbles' stars and tries alone. In a tab that's already open, its move isn't saved, and it says so. Loaded afresh, as after a rollback, it forgets the order that they were played in.
- No code or link loses a kept try, lowers stars or worsens a best.
- "After the fall" marks the cells that fell. When H or U rings a patch, Enter clears it. On a phone 360 by 740, every cell of the unrolled map is at least 24 pixels each way, with the bubble in view.
- In a high-contrast theme, dark or light, the maps and the key keep their own colors and marks, and the maps have a dark ground. The shelf's current bubble and chosen kind take the theme's highlight.

## One move fewer

- After a win, with or without hints, the result offers One move fewer if the win took more moves than par. At par or under it doesn't, since the brief offers a bubble only when the page holds a sequence that clears it in time, and par is the length of the one that it holds. A watched solution never has the button.
- It starts the same board as a fresh, unaided try, with one move fewer than the win took, and the heading adds "Challenge". Par doesn't change. Undo, hints, pops, stars and bests work as usual, with the shorter counter, and winning a challenge can lead to the next.
- Restart, Try again, Watch a solution and a reload keep the shorter counter, even once the challenge has ended. Play again gives the usual moves, and so does choosing the bubble on the shelf after a win or a pop, or while its solution is shown.
- An unfinished challenge with a move or a hint is that bubble's kept try, and comes back as a challenge. So does one whose restart can still be undone. One that hasn't begun lasts through a reload, and through choosing its own bubble on the shelf if no other tab has a try there or has had one since, but not through opening another bubble or a link.
- Copy link gives the ordinary bubble's link.
- A challenge never lowers stars or worsens a best. It changes no bubble: opened afresh, each has its usual board, par and moves.
- A tab that still has the page's earlier version knows no challenges. It opens a saved one as an ordinary try, with the same taps and help. While a challenge is saved, that tab can't save its tries, and says so. If the site is rolled back to that version, its next save makes them all ordinary.

## Known limits

- Once the notice that changes couldn't be saved is dismissed, it stays dismissed, though later moves go unsaved too.
- Mute lets the notes of a move that has been made finish, which takes about a second after a win.
- A phone on its side has small cells. At 740 by 360 pixels, those of bubble 24's map are 14 by 17.

## What the owner has decided

- A restart begins an unaided try, even after a hint or a watched solution. Learning a route is fair play.
- A hint searches no longer than it does now. After random openings, about one in twenty of the hints that ask for an undo don't need one.
- Bubbles 6, 7, 8 and 11 stay, as do all the others.

## The code

| In site/src | What it has |
|-|-|
| rules/ | The board, patches, falls, the game, hints, stars and what's saved of a try, with their claims. `tries` works out the challenge that a win leads to, `sitting` undoes a restart, and `games` keeps each bubble's try. `blower` makes puzzles by playing backward from an empty bubble, and `solver` looks for shorter ways. `free` picks the puzzle for each of the `codes`, by asking `habits` whether it's hard enough. `bests`, `links` and `listing` have the rest of free play's rules. |
| picture/ | The projection onto the bubble, the timeline of a fall, and the painting. |
| state/ | The game that's being played, the bubble's turning, storage, the address and sound. |
| views/ | The canvas and its pointer, the maps, the panel and the dialogs. |

The page uses Stet's look, icons, dialog, toasts, tooltips, shortcuts and extra/gestures. It leaves some parts that might have fitted. extra/undo would keep the history outside `Game`, whose claims tie it to the move counter. widgets/list_keys moves along one axis, and the map has two. extra/data_table sorts and pages rows of columns, and the player's list is buttons in one fixed order. widgets/tabs would hide two of the shelf's three parts. A bad link is explained above the bubble and not in a toast, so that the words stay until the player goes on, and cover nothing.
