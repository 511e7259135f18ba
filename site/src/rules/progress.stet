// What's kept between visits: the stars that were earned, and the game that was under way.
import json { Json }
import ./board { Spot }
import ./game { Game }
import ./puzzle { Puzzle }

pub type Stars = Int where 0 <= it <= 3

// How much the page has helped with a try.
pub type Help = unaided | hinted | shown
Help is Json

// One star is for clearing the bubble, another for doing it unaided, and the last for making par.
pub fn stars_for(game: Game, help: Help) -> Stars {
  claim (result > 0) == (game.board.is_empty() and help != :shown)
  claim (result >= 2) == (game.board.is_empty() and help == :unaided)
  claim (result == 3) == (result >= 2 and game.taps.size <= game.puzzle.solution.size)

  if game.outcome() != :cleared { return 0 }
  match help {
    :shown => 0
    :hinted => 1
    :unaided => if game.taps.size <= game.puzzle.par() { 3 } else { 2 }
  }
}

// The best result for each level, by its key.
pub data Record { stars: Map<Text, Stars> = Map() }
Record is Json

pub fn Record.stars_at(self, key: Str) -> Stars { @stars.get(key) else 0 }

pub fn Record.add(edit self, key: Str, stars: Stars) {
  claim (@stars.get(key) else 0) == max(stars, (old @stars).get(key) else 0)
  claim every other: Text { other == key or @stars.get(other) == (old @stars).get(other) }

  if stars > @stars_at(key) { @stars[key] = stars }
}

// Returns the better result for each level.
pub fn Record.joined(self, other: Record) -> Record {
  claim every key: Text {
    (result.stars.get(key) else 0) == max(@stars.get(key) else 0, other.stars.get(key) else 0)
  }

  var best = self
  for key, stars in other.stars { best.add(key, stars) }

  best
}

// All that the page has to remember about a try. `promised` is the game that the last hint foresaw.
pub data Try { game: Game, help: Help = :unaided, promised: List<Spot> = [] }

pub fn Try.fresh(take puzzle: Puzzle) -> Try {
  claim result.game.board == puzzle.board
    and result.game.taps.is_empty()
    and result.help == :unaided

  Try { game: Game(puzzle) }
}

// Returns a fresh try with the same counter, which may be a challenge's.
pub fn Try.anew(self) -> Try {
  claim result.game.board == @game.puzzle.board
    and result.game.puzzle == @game.puzzle
    and result.game.move_limit == @game.move_limit
    and result.game.taps.is_empty()
    and result.help == :unaided

  Try { game: @game.at_start() }
}

// Returns the challenge that this win leads to. The page knows no way to beat par, so it never asks
// for that.
pub fn Try.one_move_fewer(self) -> Try? {
  claim (result is not none)
    == (@game.board.is_empty() and @help != :shown and @game.taps.size > @game.puzzle.solution.size)
  claim if result is some(next) {
    next == next.anew()
      and next.game.puzzle == @game.puzzle
      and next.game.moves_left() == @game.taps.size - 1
      and next.game.is_challenge()
  }

  // The harm to rule out is a challenge that can't be won.
  claim if result is some(next) { next.game.is_won_by(@game.puzzle.solution) }

  if @game.outcome() != :cleared or @help == :shown { return none }
  Try { game: try Game.challenge(@game.puzzle, @game.taps.size - 1) }
}

pub fn Try.is_fresh(self) -> Bool {
  claim result == (self == @anew())

  @game.taps.is_empty() and @help == :unaided and @promised.is_empty()
}

// Returns true if this is the player's own unfinished try, and has had a move or a hint.
pub fn Try.is_under_way(self) -> Bool {
  claim if @game.outcome() != :playing or @help == :shown or self == @anew() {
    not result
  } else if @game.taps.size > 0 or @help == :hinted {
    result
  }

  @game.outcome() == :playing and @help != :shown and not @is_fresh()
}

// No board is kept. The taps are played again on the next visit, and a hint plays a promise through
// before it relies on it, so no saved game can break a rule.
pub data Bookmark {
  level: Text = "1",
  taps: List<Spot> = [],
  help: Help = :unaided,
  promised: List<Spot> = [],
  // This try was restarted, so the board is fresh until Undo brings it back.
  is_set_aside: Bool = false,
  // The moves that this try began with, if it's a challenge.
  challenge: Int? = none,
}

Bookmark is Json

pub fn Try.bookmark(self, level: Str) -> Bookmark {
  challenge = if @game.is_challenge() { some(@game.move_limit) } else { none }
  Bookmark { level, taps: @game.taps, help: @help, promised: @promised, challenge }
}

pub fn Bookmark.resumed(self, take puzzle: Puzzle) -> Try {
  var game = @first_game(puzzle)

  // A solution that was being shown isn't the player's game.
  if @help == :shown { return Try { game } }
  game.follow(@taps)
  Try { game, help: @help, promised: @promised }
}

// A counter that no challenge could have had gives way to the usual one.
fn Bookmark.first_game(self, take puzzle: Puzzle) -> Game {
  move_limit = @challenge else return Game(puzzle)
  Game.challenge(puzzle, move_limit) else Game(puzzle)
}

// This compares the whole try, so a field that's added to it has to be saved too.
pub proof fn a_reload_forgets_nothing(left: Try, level: Str) {
  require left.help != :shown
  claim left.bookmark(level).resumed(left.game.puzzle) == left
}
