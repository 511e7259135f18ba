import ./samples { lesson_after, win_at_par, win_over_par }

test "stars are for clearing, for doing it unaided and for par" {
  at_par = lesson_after(win_at_par)
  over_par = lesson_after(win_over_par)
  expect Help.all.map(help => Int(stars_for(at_par, help))) == [3, 1, 0]
  expect Help.all.map(help => Int(stars_for(over_par, help))) == [2, 1, 0]
  expect stars_for(lesson_after([(1, 1)]), :unaided) == 0
}
