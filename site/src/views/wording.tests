import ../rules/board { Board, Spot }
import ../rules/fall { drain }
import ../rules/patch { patch_at }

fn forecast_for(rows: [Str], moves_left: Int) -> Text {
  before = Board.drawn(3, rows)
  cleared = patch_at(before, Spot { column: 0, row: 0 })
  forecast(Fall { after: drain(before, cleared), before, patch: cleared }, moves_left)
}

expect forecast_for(["1..", "022"], 2)
  == "Clears 1 gold cell, and 1 cell falls. That leaves 1 patch."

expect forecast_for(["1..", "102"], 2)
  == "Clears 2 rose cells, and nothing falls. That leaves 2 patches."

expect forecast_for(["1..", "102"], 1)
  == "Clears 2 rose cells, and nothing falls. Then the bubble pops!"

expect forecast_for(["2.2"], 1) == "Clears 2 sky cells, and nothing falls. That empties the bubble!"

expect forecast_for(["21.", "12.", "01.", "002"], 2)
  .starts_with("Clears 3 gold cells, and 5 cells fall.")
