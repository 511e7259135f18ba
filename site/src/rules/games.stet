// The saved games: each bubble's unfinished try, and the game that was played last.
import json { Json }
import ./bookmark { Bookmark }
import ./levels { Level }
import ./puzzle { Puzzle }
import ./sitting { Sitting }

// The game that a reload is to open, and the try that its bubble is to keep.
pub data Save { bookmark: Bookmark, kept: Bookmark? }

pub fn Save.of(sitting: Sitting, key: Str) -> Save {
  bookmark = sitting.bookmark(key)
  is_worth_keeping = sitting.current.is_under_way() or sitting.set_aside is not none
  Save { kept: if is_worth_keeping { some(bookmark) } else { none }, bookmark }
}

pub data Games {
  // A reload opens this one, even if it has ended.
  last: Bookmark = Bookmark {},
  // These are under their bubbles' keys.
  kept: Map<Text, Bookmark> = Map(),
  // The lone bookmark of the page's earlier version, as it was when it was last taken in.
  inherited: Bookmark = Bookmark {},
  // The later a bubble was last played, the higher its number here. No clock can upset that.
  turns: Map<Text, Int> = Map(),
}

Games is Json

pub fn Games.turn_of(self, key: Str) -> Int { @turns.get(key) else 0 }

fn Games.latest_turn(self) -> Int { max(0, @turns.values().max() else 0) }

fn Games.keep(edit self, save: Save) {
  claim @last == save.bookmark and @kept.get(save.bookmark.level) == save.kept
  claim every other: Text {
    other == save.bookmark.level or @kept.get(other) == (old @kept).get(other)
  }

  // This bubble becomes the latest played, and the others keep their order.
  claim every other: Text {
    other == save.bookmark.level
      or (old self).turn_of(other) == @turn_of(other) < @turn_of(save.bookmark.level)
  }

  @turns[save.bookmark.level] = @latest_turn() + 1
  @last = save.bookmark
  if save.kept is some(unfinished) {
    @kept[save.bookmark.level] = unfinished
  } else {
    _ = @kept.swap_remove(save.bookmark.level)
  }
}

// A save that the browser doesn't have yet. At the time, it had the try `replaces` for that bubble,
// and its latest turn was `follows`.
pub data Waiting { save: Save, replaces: Bookmark?, follows: Int }

// Puts this save last in line, in place of any that's waiting for the same bubble.
pub fn queue(edit waiting: List<Waiting>, stored: Games, take save: Save) {
  waiting.retain(earlier => earlier.save.bookmark.level != save.bookmark.level)
  waiting.push(Waiting {
    replaces: stored.kept.get(save.bookmark.level),
    follows: stored.latest_turn(),
    save,
  })
}

// Takes in a tab's waiting saves, oldest first. Where another tab has since saved a different try,
// that's the later save, so it stays. So does the game that it played last, unless that's the very
// try that's replaced.
pub fn Games.caught_up(self, waiting: [Waiting]) -> Games {
  claim every key: Text {
    result.kept.get(key) == @kept.get(key) or any late in waiting {
      late.save.bookmark.level == key and late.replaces == @kept.get(key)
    }
  }

  claim if waiting.last() is some(late) and late.replaces == @kept.get(late.save.bookmark.level) {
    result.kept.get(late.save.bookmark.level) == late.save.kept
      and (late.follows != @latest_turn() or result.last == late.save.bookmark)
  }

  // The harm to rule out is a reload, Back or Forward that opens an older game than the latest.
  claim result.last == @last or any late in waiting {
    result.last == late.save.bookmark and (late.follows == @latest_turn() or late.replaces == @last)
  }

  var games = self
  for late in waiting {
    if @kept.get(late.save.bookmark.level) != late.replaces { continue }
    last = copy games.last
    games.keep(late.save)
    if late.follows != @latest_turn() and late.replaces != @last { games.last = last }
  }

  games
}

pub fn Games.opened(self, key: Str, take puzzle: Puzzle) -> Sitting {
  if @kept.get(key) is some(bookmark) { Sitting.resumed(bookmark, puzzle) } else { Sitting(puzzle) }
}

// Opening a bubble counts as playing it, and leaves its kept try as it is.
pub fn Games.opening(self, key: Str) -> Save {
  bookmark = @kept.get(key) else return Save { bookmark: Bookmark { level: key }, kept: none }
  Save { bookmark: Bookmark { ..bookmark, level: key }, kept: bookmark }
}

// Returns true if another tab has kept, changed or ended this bubble's try since this was saved.
pub fn Games.has_overtaken(self, sitting: Sitting, key: Str) -> Bool {
  @kept.get(key) != Save.of(sitting, key).kept
}

// A fresh board takes the place of this tab's own try alone. If that has been overtaken, it isn't
// saved even as set aside, or Undo could take back another tab's pop or hint after a reload.
pub fn Games.starting_afresh(self, left: Sitting, fresh: Sitting, key: Str) -> Save {
  if not @has_overtaken(left, key) { return Save.of(fresh, key) }
  Save { bookmark: Bookmark.of(fresh.current, key), kept: @kept.get(key) }
}

// A try that a restart has set aside doesn't count, since the bubble opens with a fresh board.
pub fn Games.is_under_way(self, key: Str) -> Bool {
  @kept.get(key) is some(bookmark) and not bookmark.is_set_aside
}

// The earlier version may still be open in a tab, so each change to its bookmark counts as a save.
pub fn Games.inheriting(self, bookmark: Bookmark) -> Games {
  claim if bookmark == @inherited { result == self }
  claim every other: Text {
    other == bookmark.level or result.kept.get(other) == @kept.get(other)
  }

  if bookmark == @inherited { return self }
  level = Level.from_key(bookmark.level) else return self
  var games = Games { ..self, inherited: bookmark }
  games.keep(Save.of(Sitting.resumed(bookmark, level.puzzle()), bookmark.level))
  games
}

pub proof fn a_try_comes_back_as_it_was(
  stored: Games,
  waiting: List<Waiting>,
  left: Sitting,
  key: Str,
) {
  spec game = left.current.game
  spec games = after_playing(stored, waiting, left, key)
  spec back = games.opened(key, game.puzzle)

  // A challenge that hasn't begun isn't kept, so its bubble opens with the usual moves.
  spec is_unbegun_challenge =
    game.is_challenge() and left.current == left.current.restarted() and left.set_aside is none
  claim if game.outcome() == :playing and left.current.help != :shown and not is_unbegun_challenge {
    back == left
  } else {
    back == Sitting(game.puzzle)
      and back.current.game.moves_left() == game.puzzle.move_limit
      and not back.can_undo()
  }

  claim games.last == left.bookmark(key)
  claim games.is_under_way(key) == left.current.is_under_way()

  prove games.kept.get(key) == Save.of(left, key).kept
  if left.current.help != :shown { sitting.leaving_forgets_nothing(left, key) }
}

pub proof fn playing_one_bubble_changes_no_other(stored: Games, played: Sitting, key: Str) {
  claim every other: Text {
    other == key or after_playing(stored, [], played, key).kept.get(other) == stored.kept.get(other)
  }
}

// A code or a link opens a bubble and saves it at once. The harm to rule out is a try lost by that.
pub proof fn opening_a_bubble_loses_no_try(stored: Games, key: Str, puzzle: Puzzle) {
  spec after = after_saving(stored, [], stored.opening(key))
  claim every bubble: Text { after.kept.get(bubble) == stored.kept.get(bubble) }
  claim after.last.level == key
    and Sitting.resumed(after.last, puzzle) == stored.opened(key, puzzle)
}

// This tab saved `left`. Either it's alone, or another tab then saved `theirs`.
pub proof fn starting_afresh_loses_no_other_tabs_try(
  stored: Games,
  left: Sitting,
  theirs: Sitting,
  fresh: Sitting,
  key: Str,
) {
  spec alone = after_playing(stored, [], left, key)
  claim alone.starting_afresh(left, fresh, key) == Save.of(fresh, key)

  spec before = after_playing(alone, [], theirs, key)
  spec after = after_saving(before, [], before.starting_afresh(left, fresh, key))
  claim if before.kept.get(key) != alone.kept.get(key) {
    after.last == Bookmark.of(fresh.current, key)
      and every bubble: Text { after.kept.get(bubble) == before.kept.get(bubble) }
  }
}

// The harm to rule out is the shelf going back to a try that has popped or had a hint elsewhere.
pub proof fn going_back_ignores_no_other_tab(
  stored: Games,
  mine: Sitting,
  theirs: Sitting,
  key: Str,
) {
  spec alone = after_playing(stored, [], mine, key)
  claim not alone.has_overtaken(mine, key)

  spec both = after_playing(alone, [], theirs, key)
  claim if mine.current.is_under_way() and not both.has_overtaken(mine, key) {
    theirs.current.game.outcome() == :playing
      and theirs.current.help == mine.current.help
      and theirs.current.game.taps == mine.current.game.taps
  }
}

fn after_playing(stored: Games, take waiting: List<Waiting>, sitting: Sitting, key: Str) -> Games {
  after_saving(stored, waiting, Save.of(sitting, key))
}

// This is what a tab writes, and what it goes by if that's refused.
fn after_saving(stored: Games, take waiting: List<Waiting>, take save: Save) -> Games {
  queue(edit waiting, stored, save)
  stored.caught_up(waiting)
}
