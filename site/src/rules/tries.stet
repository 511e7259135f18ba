// A try at a bubble: its game, the help that it has had, and the challenge that a win leads to.
import json { Json }
import ./board { Spot }
import ./game { Game }
import ./puzzle { Puzzle }

// How much the page has helped with a try.
pub type Help = unaided | hinted | shown
Help is Json

// All that the page has to remember about a try. `promised` is the game that the last hint foresaw.
pub data Try { game: Game, help: Help = :unaided, promised: List<Spot> = [] }

// Returns a fresh try with the bubble's usual moves.
pub fn Try.with_usual_moves(take puzzle: Puzzle) -> Try {
  claim result.game.board == puzzle.board
    and result.game.taps.is_empty()
    and result.help == :unaided

  Try { game: Game(puzzle) }
}

// Returns a fresh try with the moves that this one began with, which may be a challenge's.
pub fn Try.restarted(self) -> Try {
  claim result.game.board == @game.puzzle.board
    and result.game.puzzle == @game.puzzle
    and result.game.move_limit == @game.move_limit
    and result.game.taps.is_empty()
    and result.help == :unaided

  Try { game: @game.at_start() }
}

// Returns the challenge that this win leads to. The page knows no way to beat par, so it never asks
// for that.
pub fn Try.one_move_fewer(self) -> Try? {
  claim (result is not none)
    == (@game.board.is_empty() and @help != :shown and @game.taps.size > @game.puzzle.solution.size)
  claim if result is some(next) {
    next == next.restarted()
      and next.game.puzzle == @game.puzzle
      and next.game.moves_left() == @game.taps.size - 1
      and next.game.is_challenge()
  }

  // The harm to rule out is a challenge that can't be won.
  claim if result is some(next) { next.game.is_won_by(@game.puzzle.solution) }

  if @game.outcome() != :cleared or @help == :shown { return none }
  Try { game: try Game.challenge(@game.puzzle, @game.taps.size - 1) }
}

pub fn Try.is_fresh(self) -> Bool {
  claim result == (self == @restarted())

  @game.taps.is_empty() and @help == :unaided and @promised.is_empty()
}

// Returns true if this is the player's own unfinished try, and has had a move or a hint.
pub fn Try.is_under_way(self) -> Bool {
  claim if @game.outcome() != :playing or @help == :shown or self == @restarted() {
    not result
  } else if @game.taps.size > 0 or @help == :hinted {
    result
  }

  @game.outcome() == :playing and @help != :shown and not @is_fresh()
}
