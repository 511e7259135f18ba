// The counter and the buttons beside the bubble.
import icons { Icon }
import locale
import ../rules/levels { advice_for }
import ../state/address
import ../state/aiming
import ../state/play
import ../state/saved
import ../state/solution
import ./labels { Title }
import ./sharing { CopyLink }
import ./wording { forecast, hint_text }

pub view Heading() {
  live left = play.game.moves_left()

  <div class="heading">
    <hgroup>
      <h2>
        <Title level={play.level}/>
        if play.game.is_challenge() { " " <span class="challenge">"Challenge"</span> }
      </h2>
      <p class="par">
        "Par {play.game.puzzle.par()} · "
        if saved.best_at(play.level) is some(best) { <span class="best">"Best {best}"</span> " · " }
        "{play.game.board.cell_count().with_noun("cell", "cells")} left"
      </p>
    </hgroup>
    <p class="counter" class.low={@left <= 1 and play.outcome != :cleared}>
      <strong>{@left}</strong>
      if @left == 1 { " move left" } else { " moves left" }
    </p>
    <div class="pips" aria-hidden="true">
      for move in 0..play.game.move_limit { <span class.spent={move >= @left}></span> }
    </div>
  </div>
}

pub view Advice() {
  live is_astray = address.arrival is some(:not_out_yet(_) | :nowhere)

  <p class="advice" class.hint={play.clue is not none or @is_astray} role="status">
    if solution.is_showing {
      "Here's one way to empty it. Press Restart when you want to try for yourself."
    } else if play.clue is some(clue) {
      {hint_text(clue)}
    } else if address.arrival is some(:not_out_yet(date)) {
      "The bubble for {locale.date(date)} isn't out yet, so here's another."
    } else if address.arrival is some(:nowhere) {
      "There's no such bubble as that link names, so here's another."
    } else {
      {advice_for(play.level)}
    }
  </p>
}

pub view Forecast() {
  <p class="forecast" role="status">
    if aiming.preview is some(fall) {
      {forecast(fall, play.game.moves_left())}
      if play.can_move { <span class="for-fingers">" Tap it to go ahead."</span> }
    } else if play.can_move {
      <span class="for-mice">"Point at a patch to preview its fall, and click to clear it."</span>
      <span class="for-fingers">"Tap a patch to preview its fall."</span>
    }
  </p>
}

pub view Controls() {
  <div class="controls">
    <button disabled={not play.can_undo} on.click={play.undo()}>
      <Icon name={icons.undo_2}/>"Undo"
    </button>
    <button disabled={not play.can_move} on.click={play.ask_for_hint()}>
      <Icon name={icons.lightbulb}/>"Hint"
    </button>
    <button disabled={not play.can_restart} on.click={play.restart()}>
      <Icon name={icons.rotate_ccw}/>"Restart"
    </button>
    <CopyLink/>
  </div>
}
