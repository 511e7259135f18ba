// What the player is pointing at, its preview, and whether a press clears it.
import ../picture/tiles
import ../rules/board { Spot }
import ../rules/game { Fall }
import ./play
import ./solution
import ./turning

var aim: Spot? = none

// With nothing else to preview, the page previews the hint.
pub live preview = if solution.is_showing {
  fall_at(play.hinted)
} else {
  fall_at(@aim) else fall_at(play.hinted)
}

fn fall_at(spot: Spot?) -> Fall? { play.game.preview(try spot) }

pub live still_tiles = if @preview is some(fall) {
  tiles.previewing(fall)
} else {
  tiles.at_rest(play.game.board)
}

pub fn aim_at(spot: Spot?) { @aim = spot }

pub fn look_at(spot: Spot) {
  if not play.can_move { return }
  @aim = spot
  turning.bring_into_view(spot)
}

// A patch is only cleared once its fall has been previewed, and choosing any other previews that.
// So a press mustn't aim before it calls this. Nothing is cleared while cells are falling, or a
// double click would cost two moves.
pub fn choose(spot: Spot) {
  if play.is_draining or wait_out_double_click.running or not play.can_move { return }
  if @preview is some(fall) and fall.patch.has(spot) { play.tap(spot) } else { @aim = spot }
}

// When a button that lay over the board goes away, a second click on it would land on the board.
pub action wait_out_double_click() {
  restart if running

  await sleep(500ms)
}
