// The counter and the buttons beside the bubble.
import icons { Icon }
import ../rules/levels { advice_for }
import ../state/play

pub view Heading() {
  live left = play.game.moves_left()

  <div class="heading">
    <hgroup>
      <h2>{play.level.title()}</h2>
      <p class="par">
        "Par {play.game.puzzle.par()} · {play.game.board.cell_count().with_noun("cell", "cells")} left"
      </p>
    </hgroup>
    <p class="counter" class.low={@left <= 1 and play.outcome != :cleared}>
      <strong>{@left}</strong>
      if @left == 1 { " move left" } else { " moves left" }
    </p>
    <div class="pips" aria-hidden="true">
      for move in 0..play.game.puzzle.move_limit { <span class.spent={move >= @left}></span> }
    </div>
  </div>
}

pub view Status() {
  <p class="message" role="status">{advice_for(play.level)}</p>
}

pub view Controls() {
  <div class="controls">
    <button disabled={not play.game.can_undo()} on.click={play.undo()}>
      <Icon name={icons.undo_2}/>"Undo"
    </button>
    <button disabled={play.game.taps.is_empty()} on.click={play.restart()}>
      <Icon name={icons.rotate_ccw}/>"Restart"
    </button>
  </div>
}
