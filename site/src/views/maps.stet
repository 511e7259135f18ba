// The whole bubble laid flat, as it is now and as the previewed move would leave it.
import ../picture/tiles { Tile }
import ../rules/board { Spot }
import ../rules/fall { landing_spots }
import ../state/aiming
import ../state/play
import ../state/turning
import ./bubble
import ./cycle { Mark }

// The one cell of the map that Tab stops at. The arrow keys move it.
var cursor = Spot { column: 4, row: 1 }

live cursor_on_map = Spot {
  column: min(@cursor.column, play.columns - 1),
  row: min(@cursor.row, play.rows - 1),
}

pub fn move_cursor(right: Int, up: Int) {
  spot = Spot {
    column: (@cursor_on_map.column + right).floor_mod(play.columns),
    row: (@cursor_on_map.row + up).clamp(0, play.rows - 1),
  }

  aiming.look_at(spot)
  put_cursor_at(spot)
}

// Enter acts on the cell that has the focus, so a key that rings a patch ends with this.
pub fn move_cursor_to_hint() {
  if play.can_move and play.hinted is some(spot) { put_cursor_at(spot) }
}

fn put_cursor_at(spot: Spot) {
  @cursor = spot
  Window.focus("cell-{spot.column}-{spot.row}")
}

pub view Maps() {
  <div class="maps">
    <Unrolled/>
    <AfterTheFall/>
  </div>
}

// The spots of the grid in reading order, top row first.
live reading_order = List.filled_by(play.columns * play.rows, i => Spot {
  column: i % play.columns,
  row: play.rows - 1 - i / play.columns,
})

view Unrolled() {
  live front = turning.facing.floor_mod(F64(play.columns)) / F64(play.columns)

  <figure class="now">
    <figcaption>"Unrolled " <small>"The two ends meet"</small></figcaption>
    <div
      class="map"
      role="group"
      aria-label="The bubble, unrolled"
      style.grid-template-columns="repeat({play.columns}, 1fr)"
      on.pointerleave={bubble.leave(event)}
    >
      for i, spot in @reading_order key i { <CellButton spot={spot}/> }
      <span class="front" style.left="{@front * 100.0}%"></span>
    </div>
  </figure>
}

// A pointer that's pressed doesn't aim, or a click would be its own preview.
fn is_hovering(event: PointerEvent) -> Bool { not event.touch and event.pressure == 0.0 }

view CellButton(spot: Spot) {
  live tile = aiming.still_tiles.first_where(other => other.spot == spot)

  <button
    id="cell-{spot.column}-{spot.row}"
    class="plain cell"
    class.hinted={play.hinted == spot}
    tabindex={if spot == @cursor_on_map { 0 } else { -1 }}
    aria-label="Column {spot.column + 1}, row {spot.row + 1}: {@tile?.tint.name else "empty"}"
    on.pointermove={if is_hovering(event) { aiming.look_at(spot) }}
    on.click={
      @cursor = spot
      aiming.choose(spot)
      turning.bring_into_view(spot)
    }
  >
    if @tile is some(found) { <FlatTile tile={found}/> }
  </button>
}

view AfterTheFall() {
  live after = if aiming.preview is some(fall) { tiles.at_rest(fall.after) } else { [] }
  live fallen = if aiming.preview is some(fall) {
    landing_spots(fall.before, fall.patch)
  } else {
    []
  }

  <figure class="after">
    <figcaption>"After the fall " <small>"Framed cells fell"</small></figcaption>
    <div class="map" aria-hidden="true" style.grid-template-columns="repeat({play.columns}, 1fr)">
      for i, spot in @reading_order key i {
        <div class="cell" class.fell={@fallen.has(spot)}>
          if @after.first_where(tile => tile.spot == spot) is some(tile) { <FlatTile tile={tile}/> }
        </div>
      }
    </div>
  </figure>
}

view FlatTile(tile: Tile) {
  (top_right, bottom_left) = (tile.corners[0], tile.corners[2])

  <span
    class="tile"
    class.aimed={tile.fate == :is_cleared}
    class.joins-up={top_right.above_or_below}
    class.joins-right={top_right.beside}
    class.joins-down={bottom_left.above_or_below}
    class.joins-left={bottom_left.beside}
    style.background-color="rgb({tile.tint.red} {tile.tint.green} {tile.tint.blue})"
  >
    <span class="sr-only">{tile.tint.name}</span>
  </span>
  <Mark tint={tile.tint}/>
}
