// The saved games: each bubble's unfinished try, and the game that was played last.
import json { Json }
import ./levels { Level }
import ./progress { Bookmark }
import ./puzzle { Puzzle }
import ./sitting { Sitting }

// A bookmark alone doesn't say whether its game has ended, and it takes a while to make its puzzle.
pub data Save { place: Bookmark, is_worth_keeping: Bool }

pub fn Save.of(sitting: Sitting, level: Str) -> Save {
  Save {
    place: sitting.bookmark(level),
    is_worth_keeping: sitting.current.is_under_way() or sitting.set_aside is not none,
  }
}

pub data Games {
  // A reload opens this one, even if it has ended.
  last: Bookmark = Bookmark {},
  // These are under their levels' keys.
  kept: Map<Text, Bookmark> = Map(),
  // The lone bookmark of the page's earlier version, as it was when it was last taken in.
  inherited: Bookmark = Bookmark {},
}

Games is Json

pub fn Games.keep(edit self, save: Save) {
  claim @last == save.place
  claim every other: Text { other == save.place.level or @kept.get(other) == (old @kept).get(other) }

  @last = save.place
  if save.is_worth_keeping {
    @kept[save.place.level] = save.place
  } else {
    _ = @kept.swap_remove(save.place.level)
  }
}

pub fn Games.opened(self, level: Str, take puzzle: Puzzle) -> Sitting {
  if @kept.get(level) is some(place) { Sitting.resumed(place, puzzle) } else { Sitting(puzzle) }
}

// A try that a restart has set aside doesn't count, since the bubble opens with a fresh board.
pub fn Games.is_under_way(self, level: Str) -> Bool {
  @kept.get(level) is some(place) and not place.is_set_aside
}

// The earlier version may still be open in a tab, so each change to its bookmark counts as a save.
pub fn Games.inheriting(self, bookmark: Bookmark) -> Games {
  claim if bookmark == @inherited { result == self }
  claim every other: Text { other == bookmark.level or result.kept.get(other) == @kept.get(other) }

  if bookmark == @inherited { return self }
  level = Level.from_key(bookmark.level) else return self
  var games = Games { ..self, inherited: bookmark }
  games.keep(Save.of(Sitting.resumed(bookmark, level.puzzle()), bookmark.level))
  games
}

pub proof fn an_unfinished_try_comes_back_as_it_was(games: Games, left: Sitting, level: Str) {
  spec game = left.current.game
  spec back = after_playing(games, left, level).opened(level, game.puzzle)
  claim if game.outcome() == :playing and left.current.help != :shown {
    back == left
  } else {
    back == Sitting(game.puzzle) and not back.can_undo()
  }
}

pub proof fn playing_one_bubble_changes_no_other(games: Games, played: Sitting, level: Str) {
  claim every other: Text {
    other == level or after_playing(games, played, level).kept.get(other) == games.kept.get(other)
  }
}

pub proof fn the_shelf_marks_what_is_under_way(games: Games, left: Sitting, level: Str) {
  claim after_playing(games, left, level).is_under_way(level) == left.current.is_under_way()
}

fn after_playing(take games: Games, sitting: Sitting, level: Str) -> Games {
  games.keep(Save.of(sitting, level))
  games
}
