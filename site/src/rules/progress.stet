// What's kept between visits: the stars that were earned, and the game that was under way.
import json { Json }
import ./board { Spot }
import ./game { Game }
import ./puzzle { Puzzle }

pub type Stars = Int where 0 <= it <= 3

// How much the page has helped with a try.
pub type Help = unaided | hinted | shown
Help is Json

// One star is for clearing the bubble, another for doing it unaided, and the last for making par.
pub fn stars_for(game: Game, help: Help) -> Stars {
  claim (result > 0) == (game.board.is_empty() and help != :shown)
  claim (result >= 2) == (game.board.is_empty() and help == :unaided)
  claim (result == 3) == (result >= 2 and game.taps.size <= game.puzzle.solution.size)

  if game.outcome() != :cleared { return 0 }
  match help {
    :shown => 0
    :hinted => 1
    :unaided => if game.taps.size <= game.puzzle.par() { 3 } else { 2 }
  }
}

// The best result for each level, by its key.
pub data Record { stars: Map<Text, Stars> = Map() }
Record is Json

pub fn Record.stars_at(self, key: Str) -> Stars { @stars.get(key) else 0 }

pub fn Record.add(edit self, key: Str, stars: Stars) {
  claim (@stars.get(key) else 0) == max(stars, (old @stars).get(key) else 0)
  claim every other: Text { other == key or @stars.get(other) == (old @stars).get(other) }

  if stars > @stars_at(key) { @stars[key] = stars }
}

// Returns the better result for each level.
pub fn Record.joined(self, other: Record) -> Record {
  claim every key: Text {
    (result.stars.get(key) else 0) == max(@stars.get(key) else 0, other.stars.get(key) else 0)
  }

  var best = self
  for key, stars in other.stars { best.add(key, stars) }

  best
}

// All that the page has to remember about a try. `promised` is the game that the last hint foresaw.
pub data Try { game: Game, help: Help = :unaided, promised: List<Spot> = [] }

pub fn Try.fresh(take puzzle: Puzzle) -> Try {
  claim result.game.board == puzzle.board
    and result.game.taps.is_empty()
    and result.help == :unaided

  Try { game: Game(puzzle) }
}

pub fn Try.is_fresh(self) -> Bool {
  claim result == (self == Try.fresh(@game.puzzle))

  @game.taps.is_empty() and @help == :unaided and @promised.is_empty()
}

// Returns true if this is the player's own unfinished try, and has had a move or a hint.
pub fn Try.is_under_way(self) -> Bool {
  claim if @game.outcome() != :playing or @help == :shown or self == Try.fresh(@game.puzzle) {
    not result
  } else if @game.taps.size > 0 or @help == :hinted {
    result
  }

  @game.outcome() == :playing and @help != :shown and not @is_fresh()
}

// No board is kept. The taps are played again on the next visit, and a hint plays a promise through
// before it relies on it, so no saved game can break a rule.
pub data Bookmark {
  level: Text = "1",
  taps: List<Spot> = [],
  help: Help = :unaided,
  promised: List<Spot> = [],
  // This try was restarted, so the board is fresh until Undo brings it back.
  is_set_aside: Bool = false,
}

Bookmark is Json

pub fn Try.bookmark(self, level: Str) -> Bookmark {
  Bookmark { level, taps: @game.taps, help: @help, promised: @promised }
}

pub fn Bookmark.resumed(self, take puzzle: Puzzle) -> Try {
  var game = Game(puzzle)

  // A solution that was being shown isn't the player's game.
  if @help == :shown { return Try { game } }
  game.follow(@taps)
  Try { game, help: @help, promised: @promised }
}

// This compares the whole try, so a field that's added to it has to be saved too.
pub proof fn a_reload_forgets_nothing(left: Try, level: Str) {
  require left.help != :shown
  claim left.bookmark(level).resumed(left.game.puzzle) == left
}
