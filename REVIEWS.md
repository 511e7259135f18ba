# Reviews

## 9 January 2027, after One move fewer (d35b2e0)

**No bug was found.** All of this was tried on the built site, in Chromium.

- About 5,900 random steps in two tabs, compared with a separate model of README.md's rules: moves, undos, hints, restarts, watched solutions, the shelf, links, reloads and a full storage. They had some 550 wins and 120 challenges, and no difference.
- Three random codes of each of the 27 kinds. Each had its difficulty's moves, beat its habits by a separate search of every tie, and was won by following hints. The slowest opened in 0.4 s.
- Odd links: bad escapes, other scripts' letters, 5,000 digits, two names, and impossible, ancient and future days.
- Double clicks and taps on a row of My list that lies over Hint, a held Enter, keys under a dialog, and pointing at a turned bubble.
- A storage that's really full, one that's blocked, 5,000 listed bubbles, and a hint after 18 bad moves on bubble 24. The last two took about 0.2 s.
- The result and a challenge's heading on a phone 360 by 740, the previous build in a second tab, and a rollback to it.

### For the owner to decide

README.md allows each of these, but they could hurt a player.

1. **A tab that was left on a result can wipe out another tab's try.** Win bubble 1 by (1,2) (1,1) (4,1) (7,1) (0,0), and leave the result showing. In a second tab, open `?bubble=1`, play (1,1) (4,1) and close the tab. In the first, press Play again, One move fewer or Restart. The two-move try is gone, with no warning or undo, though no move was made in its place. Should a fresh board count as "the later save"?
2. **A challenge that hasn't begun is lost by a look at another bubble.** Win as above, press One move fewer, open bubble 2 and then bubble 1. It has the usual 5 moves, and the challenge has to be won again.
3. **A kept challenge has no plain way back to the usual moves.** Play (1,1) in that challenge, press Restart and open `?bubble=1`. It's still a challenge with 4 moves. The player has to win it, pop it, or undo every move and open another bubble.
4. **Once "Your changes couldn't be saved" is dismissed, it doesn't come back** for the next move that isn't saved. On a phone it covers Undo, Hint and Restart, so it has to be dismissed. A reload then loses the unsaved play, and takes back an unsaved pop: after (1,2) (4,2) (7,2) (1,1), fill the storage, pop by (4,1) and reload, and 1 move is left.

### Where README.md said too much

- **The proofs of a move, an undo and a hint stop short of `Sitting`,** which is what the page calls. In a scratch copy, `Sitting.tap` made no move, `Sitting.undo` took back no tap, `Sitting.can_undo` was always false, and `Sitting.take_hint` returned an empty route. All 150 claims were still proved.
- **An old tab doesn't make saved challenges ordinary,** as README.md had it. With a challenge saved, the previous build's move is refused with "Your changes couldn't be saved", and the challenge stays. Only a rollback makes it ordinary.
