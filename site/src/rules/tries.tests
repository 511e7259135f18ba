import ./samples { lesson_after, pop, win_at_par, win_over_par }

test "a win over par leads to a challenge, unless it was only watched" {
  over_par = lesson_after(win_over_par)
  counters = Help.all.map(help => Try { game: over_par, help }.one_move_fewer()?.game.move_limit)
  expect counters == [some(4), some(4), none]
}

test "a win at par, a pop and an unfinished try lead to no challenge" {
  at_par = lesson_after(win_at_par)
  popped = lesson_after(pop)
  for game in [at_par, popped, lesson_after([(1, 2)])] {
    expect Try { game }.one_move_fewer() is none
  }
}
