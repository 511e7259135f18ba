import ./levels { Level }

fn lesson_after(taps: [(Int, Int)]) -> Game {
  var game = Game(Level.numbered(1).puzzle())
  game.follow(taps.map(((column, row)) => Spot { column, row }))
  game
}

test "stars are for clearing, for doing it unaided and for par" {
  at_par = lesson_after([(1, 1), (4, 1), (7, 1), (0, 0)])
  over_par = lesson_after([(1, 2), (1, 1), (4, 1), (7, 1), (0, 0)])
  expect Help.all.map(help => Int(stars_for(at_par, help))) == [3, 1, 0]
  expect Help.all.map(help => Int(stars_for(over_par, help))) == [2, 1, 0]
  expect stars_for(lesson_after([(1, 1)]), :unaided) == 0
}

test "a win over par leads to a challenge, unless it was only watched" {
  over_par = lesson_after([(1, 2), (1, 1), (4, 1), (7, 1), (0, 0)])
  counters = Help.all.map(help => Try { game: over_par, help }.one_move_fewer()?.game.move_limit)
  expect counters == [some(4), some(4), none]
}

test "a win at par, a pop and an unfinished try lead to no challenge" {
  at_par = lesson_after([(1, 1), (4, 1), (7, 1), (0, 0)])
  popped = lesson_after([(1, 2), (4, 2), (7, 2), (1, 1), (4, 1)])
  for game in [at_par, popped, lesson_after([(1, 2)])] {
    expect Try { game }.one_move_fewer() is none
  }
}

test "a saved counter that no challenge could have gives the usual moves" {
  puzzle = Level.numbered(1).puzzle()
  expect Bookmark { challenge: 4 }.resumed(puzzle).game.moves_left() == 4
  for challenge in [Int.min_value(), -1, 0, 3, 5, 6, Int.max_value()] {
    expect Bookmark { challenge }.resumed(puzzle) == Try.fresh(puzzle)
  }
}
