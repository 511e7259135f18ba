import ../rules/fall { drain }
import ../rules/patch { patch_at }

test "a preview gives each cell its own distance and color" {
  before = Board.drawn(5, ["2..", "00.", "20.", "001"])
  cleared = patch_at(before, Spot { column: 0, row: 0 })
  shown = previewing(Fall { after: drain(before, cleared), before, patch: cleared })
  expect shown.filter(tile => tile.fate != :is_cleared).map(tile => tile.fate)
    == [Fate.falls(1, :mint), Fate.falls(2, :violet), Fate.stays]
}
