// A try as it's stored.
import json { Json }
import ./board { Spot }
import ./game { Game }
import ./puzzle { Puzzle }
import ./tries { Help, Try }

// No board is kept. The taps are played again on the next visit, and a hint plays a promise through
// before it relies on it, so no saved game can break a rule. Players' browsers hold these fields'
// names, so they have to stay.
pub data Bookmark {
  // This is the bubble's key, and not a `Level`.
  level: Text = "1",
  taps: List<Spot> = [],
  help: Help = :unaided,
  // Every tap of the game that the last hint foresaw.
  promised: List<Spot> = [],
  // This try was restarted, so the board is fresh until Undo brings it back.
  is_set_aside: Bool = false,
  // The moves that this try began with, if it's a challenge.
  challenge: Int? = none,
}

Bookmark is Json

pub fn Bookmark.of(played: Try, key: Str) -> Bookmark {
  game = played.game
  challenge = if game.is_challenge() { some(game.move_limit) } else { none }
  Bookmark { level: key, taps: game.taps, help: played.help, promised: played.promised, challenge }
}

pub fn Bookmark.resumed(self, take puzzle: Puzzle) -> Try {
  var game = @first_game(puzzle)

  // A solution that was being shown isn't the player's game.
  if @help == :shown { return Try { game } }
  game.follow(@taps)
  Try { game, help: @help, promised: @promised }
}

// A counter that no challenge could have had gives way to the usual one.
fn Bookmark.first_game(self, take puzzle: Puzzle) -> Game {
  move_limit = @challenge else return Game(puzzle)
  Game.challenge(puzzle, move_limit) else Game(puzzle)
}

// This compares the whole try, so a field that's added to it has to be saved too.
pub proof fn a_reload_forgets_nothing(left: Try, key: Str) {
  require left.help != :shown
  claim Bookmark.of(left, key).resumed(left.game.puzzle) == left
}
