# Reviews

## 9 January 2027, after One move fewer (d35b2e0)

**No bug was found.** All of this was tried on the built site, in Chromium.

- About 5,900 random steps in two tabs, compared with a separate model of README.md's rules: moves, undos, hints, restarts, watched solutions, the shelf, links, reloads and a full storage. They had some 550 wins and 120 challenges, and no difference.
- Three random codes of each of the 27 kinds. Each had its difficulty's moves, beat its habits by a separate search of every tie, and was won by following hints. The slowest opened in 0.4 s.
- Odd links: bad escapes, other scripts' letters, 5,000 digits, two names, and impossible, ancient and future days.
- Double clicks and taps on a row of My list that lies over Hint, a held Enter, keys under a dialog, and pointing at a turned bubble.
- A storage that's really full, one that's blocked, 5,000 listed bubbles, and a hint after 18 bad moves on bubble 24. The last two took about 0.2 s.
- The result and a challenge's heading on a phone 360 by 740, the previous build in a second tab, and a rollback to it.

### For the owner to decide

README.md allows each of these, but they could hurt a player.

1. **A tab that was left on a result can wipe out another tab's try.** Win bubble 1 by (1,2) (1,1) (4,1) (7,1) (0,0), and leave the result showing. In a second tab, open `?bubble=1`, play (1,1) (4,1) and close the tab. In the first, press Play again, One move fewer or Restart. The two-move try is gone, with no warning or undo, though no move was made in its place. Should a fresh board count as "the later save"?
2. **A challenge that hasn't begun is lost by a look at another bubble.** Win as above, press One move fewer, open bubble 2 and then bubble 1. It has the usual 5 moves, and the challenge has to be won again.
3. **A kept challenge has no plain way back to the usual moves.** Play (1,1) in that challenge, press Restart and open `?bubble=1`. It's still a challenge with 4 moves. The player has to win it, pop it, or undo every move and open another bubble.
4. **Once "Your changes couldn't be saved" is dismissed, it doesn't come back** for the next move that isn't saved. On a phone it covers Undo, Hint and Restart, so it has to be dismissed. A reload then loses the unsaved play, and takes back an unsaved pop: after (1,2) (4,2) (7,2) (1,1), fill the storage, pop by (4,1) and reload, and 1 move is left.

### Where README.md said too much

- **The proofs of a move, an undo and a hint stop short of `Sitting`,** which is what the page calls. In a scratch copy, `Sitting.tap` made no move, `Sitting.undo` took back no tap, `Sitting.can_undo` was always false, and `Sitting.take_hint` returned an empty route. All 150 claims were still proved.
- **An old tab doesn't make saved challenges ordinary,** as README.md had it. With a challenge saved, the previous build's move is refused with "Your changes couldn't be saved", and the challenge stays. Only a rollback makes it ordinary.

## 9 January 2027, where the review above didn't look (702ad09)

**Two bugs were found,** and each loses moves with no warning. All of this was tried on the built site, in Chromium.

- Back and Forward, a link that loads during a move, tabs with the two oldest versions, saves cut short, and midnight in the middle of a daily bubble.
- 1,920 points of the canvas, on eight bubbles turned at random. Each previewed a patch of the color that was painted there.
- All 24 bubbles and 40 earlier days, against a separate model. Each one's first hint won in par, and of the 24, the largest patch wins just 6, 7, 8 and 11.
- 27 window sizes, in which nothing spilled sideways or moved under a preview. The result's three buttons could be reached in all nine that were tried.
- A game by keyboard alone, keys during a solution, other mouse buttons, a drag off the canvas, two fingers, cancelled touches, ten locales and time zones, high contrast, and Mute during a sound. The heap stayed level over 120 hints.

### Bugs

1. **The browser's Back button brings back an old state of the try, and the next move saves that over the real one.** It takes just one tab, in which a link has been opened from the address bar.
   - **Input:** on bubble 1, play (1,1). In the same tab, go to `?bubble=M4T-2718`. Choose bubble 1 on the shelf, take a hint, and play (4,1) (7,1), which leaves 2 moves and 34 cells. Press Back.
   - **Right answer:** 2 moves and 34 cells, with the hint counted, as a reload gives at that point. README.md says that a saved game comes back as it was, with the help that it had. It lets only two tabs go on with different games.
   - **What it did:** it showed 4 moves and 38 cells. Playing (4,1) then replaced the kept try, so a reload gave 3 moves and 36 cells. The hint was gone too: (7,1) (0,0) earned three stars and "Best 4", where one star was due.
   - **It also takes back a pop,** which README.md calls final. With nothing saved, play (1,2) (4,2) (7,2) (1,1), go to `?bubble=1`, pop it by (4,1), and press Back. One move is left, Undo gives a second, and that's saved.
2. **A link that's loading in another tab can wipe out a different bubble's kept try.** The move has to be made while that link's bubble is being blown, so this will be rare.
   - **Input:** with nothing saved, point at (1,1) on bubble 1. Open `?bubble=L3F-3296` in a second tab, and 0.4 s later click in the first, which leaves 4 moves and 38 cells. Once the link has loaded, open bubble 2 in the first tab, and then bubble 1.
   - **Right answer:** 4 moves and 38 cells. README.md says that no code or link loses a kept try, and excepts only saves "within a few milliseconds" of each other.
   - **What it did:** 5 moves and 40 cells, three times out of three. When the move was a pop, the try from before it was kept again, though the two saves were up to 0.67 s apart. This is the slowest code known. Seven tries with links to bubble 24 or the daily one lost nothing.

### For the owner to decide

1. **In a dark high-contrast theme, both maps and the key to the cycle are blank.** Open bubble 19 with forced colors on. Their cells lose their colors, and their marks are nearly black on black. So is the current bubble's number on the shelf. The bubble itself can still be played.
2. **A second tab can take back a pop.** Play (1,2) (4,2) (7,2) (1,1), open a second tab, and pop it there by (4,1). In the first, choose bubble 1 on the shelf: 1 move is left, and Undo works. README.md says both that each tab goes on with its own game, and that a try which had ended starts afresh.
3. **Choosing the bubble that's on the screen doesn't count as playing it.** Play (1,1) on bubble 1, and open `?bubble=2` in a second tab. In the first, choose bubble 1 on the shelf and reload. It's bubble 2, though README.md says that opening a bubble counts as playing it. No try is lost.
4. **Mute doesn't stop a move's notes that are still to come.** Press it just after a winning move. All six notes of the win begin after that, and sound for about a second.
5. **A phone on its side has small cells.** At 740 by 360, those of bubble 24's map are 14 by 17 pixels, about the size that was mended for an upright phone. At 640 by 360, a third of the bubble, both maps and the buttons under them are off the screen until it's scrolled.

### Where README.md is wrong

It says that a tab with the version before free play forgets the order of free bubbles at its next save. With that version (3bb3229) open beside this one, its moves are refused with "Your changes couldn't be saved", and the order stays. Its stars are saved. README.md hasn't been corrected, since this review changes only this file.
