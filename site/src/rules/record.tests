import ./samples { lesson_after }

test "stars are for clearing, for doing it unaided and for par" {
  at_par = lesson_after([(1, 1), (4, 1), (7, 1), (0, 0)])
  over_par = lesson_after([(1, 2), (1, 1), (4, 1), (7, 1), (0, 0)])
  expect Help.all.map(help => Int(stars_for(at_par, help))) == [3, 1, 0]
  expect Help.all.map(help => Int(stars_for(over_par, help))) == [2, 1, 0]
  expect stars_for(lesson_after([(1, 1)]), :unaided) == 0
}
