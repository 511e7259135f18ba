import ./levels { Level }
import ./samples { lesson_after, pop }

test "a new game's hint is its solution" {
  game = lesson_after([])
  expect find(game, []) == Hint { undos: 0, route: game.puzzle.solution }
}

test "a hint goes on from a move that the solution doesn't make" {
  hint = find(lesson_after([(7, 1)]), [])
  expect hint.undos == 0 and hint.route.size == 3
}

test "a hint takes back only as many moves as it must" {
  // The first lesson has one move to spare, and each gold patch wastes one.
  expect find(lesson_after(pop[..1]), []).undos == 0
  expect find(lesson_after(pop[..2]), []).undos == 1
  expect find(lesson_after(pop[..3]), []).undos == 2
}

test "after any blunders, following hints wins without a second retreat" {
  var game = Game(Level.numbered(each(5, 12, 16)).puzzle())
  for _ in 0..each(1, 3, 6) { _ = game.tap(game.board.spots().last() else return) }

  var promised = List<Spot>()
  first = give(game, edit promised)
  for _ in 0..first.undos { game.undo() }
  while game.outcome() == :playing {
    hint = give(game, edit promised)
    expect hint.undos == 0
    _ = game.tap(hint.route[0])
  }

  expect game.outcome() == :cleared
}

test "a hint goes by a challenge's shorter counter" {
  var game = Game.challenge(Level.numbered(1).puzzle(), 4) else panic("there's no such challenge")
  _ = game.tap(Spot { column: 1, row: 2 })
  expect find(game, []) == Hint { undos: 1, route: game.puzzle.solution }
}
