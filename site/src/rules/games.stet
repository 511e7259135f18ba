// The saved games: each bubble's unfinished try, and the game that was played last.
import json { Json }
import ./bookmark { Bookmark }
import ./puzzle { Puzzle }
import ./sitting { Sitting }

// The game that a reload is to open, and the try that its bubble is to keep.
pub data Save { bookmark: Bookmark, kept: Bookmark? }

pub fn Save.of(sitting: Sitting, key: Str) -> Save {
  bookmark = sitting.bookmark(key)
  is_worth_keeping = sitting.current.is_under_way() or sitting.set_aside is not none
  Save { kept: if is_worth_keeping { some(bookmark) } else { none }, bookmark }
}

pub fn Save.key(self) -> Str { @bookmark.level }

// This is stored as "games". Players' browsers hold these fields' names, so they have to stay.
pub data Games {
  // The game that was played last. A reload opens it, even if it has ended.
  last: Bookmark = Bookmark {},
  // The kept tries, under their bubbles' keys.
  kept: Map<Text, Bookmark> = Map(),
  // Only first_version.stet uses this.
  inherited: Bookmark = Bookmark {},
  // The order of play, under the bubbles' keys. The later a bubble was last played, the higher its
  // number here. No clock can upset that.
  turns: Map<Text, Int> = Map(),
}

Games is Json

pub fn Games.play_order(self, key: Str) -> Int { @turns.get(key) else 0 }

pub fn Games.latest_play_order(self) -> Int { max(0, @turns.values().max() else 0) }

// A save that goes in late may no longer be of the game that was played last.
pub fn Games.keep(edit self, save: Save, is_played_last: Bool = true) {
  claim @last == if is_played_last { save.bookmark } else { old @last }
  claim @kept.get(save.key()) == save.kept
  claim every other: Text {
    other == save.key() or @kept.get(other) == (old @kept).get(other)
  }

  // This bubble comes latest in the order of play, and the others keep their order.
  claim every other: Text {
    other == save.key()
      or (old self).play_order(other) == @play_order(other) < @play_order(save.key())
  }

  @turns[save.key()] = @latest_play_order() + 1
  if is_played_last { @last = save.bookmark }
  if save.kept is some(unfinished) {
    @kept[save.key()] = unfinished
  } else {
    _ = @kept.swap_remove(save.key())
  }
}

pub fn Games.opened(self, key: Str, take puzzle: Puzzle) -> Sitting {
  if @kept.get(key) is some(bookmark) { Sitting.resumed(bookmark, puzzle) } else { Sitting(puzzle) }
}

// Opening a bubble counts as playing it, and leaves its kept try as it is.
pub fn Games.opening(self, key: Str) -> Save {
  bookmark = @kept.get(key) else return Save { bookmark: Bookmark { level: key }, kept: none }
  Save { bookmark: Bookmark { ..bookmark, level: key }, kept: bookmark }
}

// Returns true if another tab has kept, changed or ended this bubble's try since this was saved.
pub fn Games.has_overtaken(self, sitting: Sitting, key: Str) -> Bool {
  @kept.get(key) != Save.of(sitting, key).kept
}

// Saves `next` in the place of `own`, which is this tab's try. If that has been overtaken, the kept
// try stays as the other tab left it. A restarted try then isn't saved even as set aside, or Undo
// could take back another tab's pop or hint after a reload.
pub fn Games.replacing_own_try(self, own: Sitting, next: Sitting, key: Str) -> Save {
  if not @has_overtaken(own, key) { return Save.of(next, key) }
  Save { bookmark: Bookmark.of(next.current, key), kept: @kept.get(key) }
}

// A try that a restart has set aside doesn't count, since the bubble opens with a fresh board.
pub fn Games.is_under_way(self, key: Str) -> Bool {
  @kept.get(key) is some(bookmark) and not bookmark.is_set_aside
}
