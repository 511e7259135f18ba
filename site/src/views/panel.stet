// The counter and the buttons beside the bubble.
import icons { Icon }
import ../rules/levels { advice_for }
import ../state/play
import ./wording { forecast }

pub view Heading() {
  live left = play.game.moves_left()

  <div class="heading">
    <hgroup>
      <h2>{play.level.title()}</h2>
      <p class="par">
        "Par {play.game.puzzle.par()} · {play.game.board.cell_count().with_noun("cell", "cells")} left"
      </p>
    </hgroup>
    <p class="counter" class.low={@left <= 1 and play.outcome != :cleared}>
      <strong>{@left}</strong>
      if @left == 1 { " move left" } else { " moves left" }
    </p>
    <div class="pips" aria-hidden="true">
      for move in 0..play.game.puzzle.move_limit { <span class.spent={move >= @left}></span> }
    </div>
  </div>
}

pub view Advice() {
  <p class="advice">{advice_for(play.level)}</p>
}

pub view Forecast() {
  <p class="forecast" role="status">
    if play.preview is some(fall) {
      {forecast(fall, play.game.moves_left())}
      <span class="for-fingers">" Tap it again to clear it."</span>
    } else if play.outcome == :playing {
      <span class="for-mice">"Point at a patch to preview its fall, and click to clear it."</span>
      <span class="for-fingers">"Tap a patch to preview its fall."</span>
    }
  </p>
}

pub view Controls() {
  <div class="controls">
    <button disabled={not play.game.can_undo()} on.click={play.undo()}>
      <Icon name={icons.undo_2}/>"Undo"
    </button>
    <button disabled={play.game.taps.is_empty()} on.click={play.restart()}>
      <Icon name={icons.rotate_ccw}/>"Restart"
    </button>
  </div>
}
