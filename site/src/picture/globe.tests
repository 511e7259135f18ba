test "each cell that shows is found where it's drawn, however the bubble is turned" {
  globe = Globe { columns: each(8, 12), rows: each(3, 5), facing: each(-17.3, 0.0, 4.0, 7.9) }
  for column in 0..globe.columns {
    for row in 0..globe.rows {
      for inset in [0.05, 0.5, 0.95] {
        point = globe.project(F64(column) + inset, F64(row) + inset)
        if point.depth > 0.01 {
          expect globe.spot_under(point.x, point.y) == Spot { column, row }
        }
      }
    }
  }
}

test "later columns are to the right, and higher rows are above" {
  globe = Globe { columns: 8, rows: 3, facing: 0.0 }
  expect globe.spot_under(0.2, 0.6) == Spot { column: 0, row: 0 }
  expect globe.spot_under(-0.2, -0.6) == Spot { column: 7, row: 2 }
}

test "the poles and the air around the bubble have no spots" {
  globe = Globe { columns: 8, rows: 3, facing: 4.0 }
  expect globe.spot_under(0.0, -0.95) is none
  expect globe.spot_under(0.0, 0.95) is none
  expect globe.spot_under(1.05, 0.0) is none
}

test "the bubble turns the shorter way round" {
  expect Globe { columns: 8, rows: 3, facing: 7.5 }.turn_toward(0) == 1.0
  expect Globe { columns: 8, rows: 3, facing: 16.5 }.turn_toward(6) == -2.0
}
