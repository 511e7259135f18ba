// The saved games: each bubble's unfinished try, and the game that was played last.
import json { Json }
import ./levels { Level }
import ./progress { Bookmark }
import ./puzzle { Puzzle }
import ./sitting { Sitting }

// The game that a reload is to open, and the try that its bubble is to keep.
pub data Save { place: Bookmark, kept: Bookmark? }

pub fn Save.of(sitting: Sitting, level: Str) -> Save {
  place = sitting.bookmark(level)
  is_worth_keeping = sitting.current.is_under_way() or sitting.set_aside is not none
  Save { kept: if is_worth_keeping { some(place) } else { none }, place }
}

pub data Games {
  // A reload opens this one, even if it has ended.
  last: Bookmark = Bookmark {},
  // These are under their levels' keys.
  kept: Map<Text, Bookmark> = Map(),
  // The lone bookmark of the page's earlier version, as it was when it was last taken in.
  inherited: Bookmark = Bookmark {},
  // The later a bubble was last played, the higher its number here. No clock can upset that.
  turns: Map<Text, Int> = Map(),
}

Games is Json

pub fn Games.turn_of(self, level: Str) -> Int { @turns.get(level) else 0 }

fn Games.latest_turn(self) -> Int { max(0, @turns.values().max() else 0) }

fn Games.keep(edit self, save: Save) {
  claim @last == save.place and @kept.get(save.place.level) == save.kept
  claim every other: Text {
    other == save.place.level or @kept.get(other) == (old @kept).get(other)
  }

  // This bubble becomes the latest played, and the others keep their order.
  claim every other: Text {
    other == save.place.level
      or (old self).turn_of(other) == @turn_of(other) < @turn_of(save.place.level)
  }

  @turns[save.place.level] = @latest_turn() + 1
  @last = save.place
  if save.kept is some(unfinished) {
    @kept[save.place.level] = unfinished
  } else {
    _ = @kept.swap_remove(save.place.level)
  }
}

// A save that the browser doesn't have yet. At the time, it had the try `replaces` for that bubble,
// and its latest turn was `follows`.
pub data Waiting { save: Save, replaces: Bookmark?, follows: Int }

// Puts this save last in line, in place of any that's waiting for the same bubble.
pub fn queue(edit waiting: List<Waiting>, stored: Games, take save: Save) {
  waiting.retain(earlier => earlier.save.place.level != save.place.level)
  waiting.push(Waiting {
    replaces: stored.kept.get(save.place.level),
    follows: stored.latest_turn(),
    save,
  })
}

// Takes in a tab's waiting saves, oldest first. Where another tab has since saved a different try,
// that's the later save, so it stays. So does the game that it played last, unless that's the very
// try that's replaced.
pub fn Games.caught_up(self, waiting: [Waiting]) -> Games {
  claim every level: Text {
    result.kept.get(level) == @kept.get(level) or any late in waiting {
      late.save.place.level == level and late.replaces == @kept.get(level)
    }
  }

  claim if waiting.last() is some(late) and late.replaces == @kept.get(late.save.place.level) {
    result.kept.get(late.save.place.level) == late.save.kept
      and (late.follows != @latest_turn() or result.last == late.save.place)
  }

  // The harm to rule out is a reload, Back or Forward that opens an older game than the latest.
  claim result.last == @last or any late in waiting {
    result.last == late.save.place and (late.follows == @latest_turn() or late.replaces == @last)
  }

  var games = self
  for late in waiting {
    if @kept.get(late.save.place.level) != late.replaces { continue }
    last = copy games.last
    games.keep(late.save)
    if late.follows != @latest_turn() and late.replaces != @last { games.last = last }
  }

  games
}

pub fn Games.opened(self, level: Str, take puzzle: Puzzle) -> Sitting {
  if @kept.get(level) is some(place) { Sitting.resumed(place, puzzle) } else { Sitting(puzzle) }
}

// Opening a bubble counts as playing it, and leaves its kept try as it is.
pub fn Games.opening(self, level: Str) -> Save {
  place = @kept.get(level) else return Save { place: Bookmark { level }, kept: none }
  Save { place: Bookmark { ..place, level }, kept: place }
}

// Returns true if another tab has kept, changed or ended this bubble's try since this was saved.
pub fn Games.has_overtaken(self, sitting: Sitting, level: Str) -> Bool {
  @kept.get(level) != Save.of(sitting, level).kept
}

// A fresh board takes the place of this tab's own try alone. If that has been overtaken, it isn't
// saved even as set aside, or Undo could take back another tab's pop or hint after a reload.
pub fn Games.starting_afresh(self, left: Sitting, fresh: Sitting, level: Str) -> Save {
  if not @has_overtaken(left, level) { return Save.of(fresh, level) }
  Save { place: fresh.current.bookmark(level), kept: @kept.get(level) }
}

// A try that a restart has set aside doesn't count, since the bubble opens with a fresh board.
pub fn Games.is_under_way(self, level: Str) -> Bool {
  @kept.get(level) is some(place) and not place.is_set_aside
}

// The earlier version may still be open in a tab, so each change to its bookmark counts as a save.
pub fn Games.inheriting(self, bookmark: Bookmark) -> Games {
  claim if bookmark == @inherited { result == self }
  claim every other: Text {
    other == bookmark.level or result.kept.get(other) == @kept.get(other)
  }

  if bookmark == @inherited { return self }
  level = Level.from_key(bookmark.level) else return self
  var games = Games { ..self, inherited: bookmark }
  games.keep(Save.of(Sitting.resumed(bookmark, level.puzzle()), bookmark.level))
  games
}

pub proof fn a_try_comes_back_as_it_was(
  stored: Games,
  waiting: List<Waiting>,
  left: Sitting,
  level: Str,
) {
  spec game = left.current.game
  spec games = after_playing(stored, waiting, left, level)
  spec back = games.opened(level, game.puzzle)

  // A challenge that hasn't begun isn't kept, so its bubble opens with the usual moves.
  spec is_unbegun_challenge =
    game.is_challenge() and left.current == left.current.anew() and left.set_aside is none
  claim if game.outcome() == :playing and left.current.help != :shown and not is_unbegun_challenge {
    back == left
  } else {
    back == Sitting(game.puzzle)
      and back.current.game.moves_left() == game.puzzle.move_limit
      and not back.can_undo()
  }

  claim games.last == left.bookmark(level)
  claim games.is_under_way(level) == left.current.is_under_way()

  prove games.kept.get(level) == Save.of(left, level).kept
  if left.current.help != :shown { sitting.leaving_forgets_nothing(left, level) }
}

pub proof fn playing_one_bubble_changes_no_other(stored: Games, played: Sitting, level: Str) {
  claim every other: Text {
    other == level
      or after_playing(stored, [], played, level).kept.get(other) == stored.kept.get(other)
  }
}

// A code or a link opens a bubble and saves it at once. The harm to rule out is a try lost by that.
pub proof fn opening_a_bubble_loses_no_try(stored: Games, level: Str, puzzle: Puzzle) {
  spec after = after_saving(stored, [], stored.opening(level))
  claim every key: Text { after.kept.get(key) == stored.kept.get(key) }
  claim after.last.level == level
    and Sitting.resumed(after.last, puzzle) == stored.opened(level, puzzle)
}

// This tab saved `left`. Either it's alone, or another tab then saved `theirs`.
pub proof fn starting_afresh_loses_no_other_tabs_try(
  stored: Games,
  left: Sitting,
  theirs: Sitting,
  fresh: Sitting,
  level: Str,
) {
  spec alone = after_playing(stored, [], left, level)
  claim alone.starting_afresh(left, fresh, level) == Save.of(fresh, level)

  spec before = after_playing(alone, [], theirs, level)
  spec after = after_saving(before, [], before.starting_afresh(left, fresh, level))
  claim if before.kept.get(level) != alone.kept.get(level) {
    after.last == fresh.current.bookmark(level)
      and every key: Text { after.kept.get(key) == before.kept.get(key) }
  }
}

// The harm to rule out is the shelf going back to a try that has popped or had a hint elsewhere.
pub proof fn going_back_ignores_no_other_tab(
  stored: Games,
  mine: Sitting,
  theirs: Sitting,
  level: Str,
) {
  spec alone = after_playing(stored, [], mine, level)
  claim not alone.has_overtaken(mine, level)

  spec both = after_playing(alone, [], theirs, level)
  claim if mine.current.is_under_way() and not both.has_overtaken(mine, level) {
    theirs.current.game.outcome() == :playing
      and theirs.current.help == mine.current.help
      and theirs.current.game.taps == mine.current.game.taps
  }
}

fn after_playing(
  stored: Games,
  take waiting: List<Waiting>,
  sitting: Sitting,
  level: Str,
) -> Games {
  after_saving(stored, waiting, Save.of(sitting, level))
}

// This is what a tab writes, and what it goes by if that's refused.
fn after_saving(stored: Games, take waiting: List<Waiting>, take save: Save) -> Games {
  queue(edit waiting, stored, save)
  stored.caught_up(waiting)
}
