// Advice for a player who's stuck.
import ./board { Spot }
import ./game { Game }
import ./solver

const search_breadth = 24

// After taking back this many moves, the route wins.
pub data Hint { undos: Size, route: List<Spot> }

// Goes back one move at a time until it finds a way to win, which at the start it always has.
// `promised` is every tap of the game that the last hint foresaw, so that whoever follows one hint
// isn't turned back by the next.
pub fn find(game: Game, promised: [Spot]) -> Hint {
  require game.outcome() == :playing
  claim rewound(game, result.undos).is_won_by(result.route)
  claim terminates

  for undos in 0..game.taps.size {
    if winning_route(rewound(game, undos), promised) is some(route) { return Hint { undos, route } }
  }

  Hint { undos: game.taps.size, route: game.puzzle.solution }
}

fn rewound(game: Game, undos: Size) -> Game {
  require game.outcome() == :playing and undos <= game.taps.size
  claim result.puzzle == game.puzzle and result.taps.size == game.taps.size - undos
  claim result.outcome() == :playing

  var earlier = game
  for done in 0..undos {
    invariant earlier.puzzle == game.puzzle and earlier.taps.size == game.taps.size - done

    earlier.undo()
  }

  earlier
}

fn winning_route(game: Game, promised: [Spot]) -> List<Spot>? {
  claim if result is some(route) { game.is_won_by(route) }

  if rest_if_winning(game, game.puzzle.solution) is some(route) { return route }
  if rest_if_winning(game, promised) is some(route) { return route }
  route = try solver.find_route(game.board, game.moves_left(), search_breadth)
  if game.is_won_by(route) { route } else { none }
}

fn rest_if_winning(game: Game, whole_game: [Spot]) -> List<Spot>? {
  rest = whole_game[min(game.taps.size, whole_game.size)..]
  if game.is_won_by(rest) { rest } else { none }
}

// Returns every tap of the game that this hint leads to.
pub fn Hint.promise(self, game: Game) -> List<Spot> {
  game.taps[..game.taps.size - @undos] + @route
}
