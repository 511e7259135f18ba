// Sentences about a move.
import ../picture/tints
import ../rules/fall { rows_fallen }
import ../rules/game { Fall }
import ../rules/hint { Hint }
import ../rules/patch { all_patches }

pub fn forecast(move: Fall, moves_left: Int) -> Text {
  "{what_is_cleared(move)}, and {what_falls(move)}. {what_is_left(move, moves_left)}"
}

fn what_is_cleared(move: Fall) -> Text {
  tint = tints.of(move.before.hue_at(move.patch[0]) else panic("a patch has no color"))
  "Clears {move.patch.size.with_noun("{tint.name} cell", "{tint.name} cells")}"
}

fn what_falls(move: Fall) -> Text {
  count = move.before.spots()
    .count(spot => not move.patch.has(spot) and rows_fallen(move.patch, spot) > 0)
  match count {
    0 => "nothing falls"
    1 => "1 cell falls"
    else => "{count} cells fall"
  }
}

fn what_is_left(move: Fall, moves_left: Int) -> Text {
  if move.after.is_empty() { return "That empties the bubble!" }
  if moves_left == 1 { return "Then the bubble pops!" }
  "That leaves {all_patches(move.after).size.with_noun("patch", "patches")}."
}

// The search can miss a route, so this never says that there is none.
pub fn hint_text(clue: Hint) -> Text {
  if clue.undos > 0 {
    return "No way was found from here. Undo {moves(clue.undos)}, and there is one."
  }

  "Clear the ringed patch. The bubble can be emptied in {moves(clue.route.size)} from here."
}

pub fn moves(count: Int) -> Text { count.with_noun("move", "moves") }
