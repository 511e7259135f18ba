// Advice for a player who's stuck.
import ./board { Spot }
import ./fall { any_cell_of_a_patch_makes_the_same_move }
import ./game { Game }
import ./patch { patch_at }
import ./solver

const search_breadth = 24

// After taking back this many moves, the route wins.
pub data Hint { undos: Size, route: List<Spot> }

// Finds a hint that keeps to the last one's promise, and replaces that with its own.
pub fn give(game: Game, edit promised: List<Spot>) -> Hint {
  require game.outcome() == :playing
  claim rewound(game, result.undos).is_won_by(result.route)
  claim is_on_course(rewound(game, result.undos), promised)
  claim promised[game.taps.size - result.undos..] == result.route
  claim if is_on_course(game, old promised) { result.undos == 0 }

  hint = find(game, promised)
  promised = hint.promise(game)
  hint
}

// Goes back one move at a time until it finds a way to win, which at the start it always has.
// `promised` is every tap of the game that the last hint foresaw, so that whoever follows one hint
// isn't turned back by the next.
fn find(game: Game, promised: [Spot]) -> Hint {
  require game.outcome() == :playing
  claim rewound(game, result.undos).is_won_by(result.route)
  claim result.undos <= game.taps.size and result.route.size > 0
  claim if is_on_course(game, promised) or is_on_course(game, game.puzzle.solution) {
    result.undos == 0
  }

  claim terminates

  for undos in 0..game.taps.size {
    if winning_route(rewound(game, undos), promised) is some(route) { return Hint { undos, route } }
  }

  Hint { undos: game.taps.size, route: game.puzzle.solution }
}

// The rest of this whole game would win from here.
spec fn is_on_course(game: Game, whole_game: [Spot]) -> Bool {
  game.taps.size <= whole_game.size and game.is_won_by(whole_game[game.taps.size..])
}

fn rewound(game: Game, undos: Size) -> Game {
  require game.outcome() == :playing and undos <= game.taps.size
  claim result.puzzle == game.puzzle and result.taps == game.taps[..game.taps.size - undos]
  claim if undos == 0 { identical(result, game) }
  claim result.outcome() == :playing

  var earlier = game
  for done in 0..undos {
    invariant earlier.puzzle == game.puzzle and earlier.taps == game.taps[..game.taps.size - done]

    earlier.undo()
  }

  earlier
}

fn winning_route(game: Game, promised: [Spot]) -> List<Spot>? {
  claim if result is some(route) { game.is_won_by(route) }
  claim if is_on_course(game, promised) or is_on_course(game, game.puzzle.solution) {
    result is not none
  }

  if rest_if_winning(game, game.puzzle.solution) is some(route) { return route }
  if rest_if_winning(game, promised) is some(route) { return route }
  route = try solver.find_route(game.board, game.moves_left(), search_breadth)
  if game.is_won_by(route) { route } else { none }
}

fn rest_if_winning(game: Game, whole_game: [Spot]) -> List<Spot>? {
  rest = whole_game[min(game.taps.size, whole_game.size)..]
  if game.is_won_by(rest) { rest } else { none }
}

// Returns every tap of the game that this hint leads to.
pub fn Hint.promise(self, game: Game) -> List<Spot> {
  require game.outcome() == :playing and @undos <= game.taps.size

  spec start = rewound(game, @undos)
  claim if start.is_won_by(@route) { is_on_course(start, result) }

  game.taps[..game.taps.size - @undos] + @route
}

// So whoever follows a hint stays on its course, and no later hint turns them back.
pub proof fn the_hinted_patch_keeps_to_the_course(game: Game, promised: [Spot], spot: Spot) {
  require game.outcome() == :playing and is_on_course(game, promised)
  require patch_at(game.board, promised[game.taps.size]).has(spot)
  claim is_on_course(tapped(game, spot), promised)

  any_cell_of_a_patch_makes_the_same_move(game.board, promised[game.taps.size], spot)
}

fn tapped(take game: Game, spot: Spot) -> Game {
  _ = game.tap(spot)
  game
}
