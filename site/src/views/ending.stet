// What's shown in the bubble's place when a game is over.
import ../state/opening
import ../state/play
import ../state/solution
import ./labels { StarRow }
import ./shelf
import ./wording { moves }

pub view Ending() {
  match play.outcome {
    :playing => {}
    :cleared if play.help == :shown => <Shown/>
    :cleared => <Cleared/>
    :popped => <Popped/>
  }
}

view Cleared() {
  <section class="ending" role="alert">
    <StarRow stars={play.stars}/>
    <h2>"Clear!"</h2>
    <p>"You emptied it in {moves(play.game.taps.size)}."</p>
    <p>{verdict()}</p>
    if play.level.next() is some(next) {
      <button class="primary" autofocus on.click={opening.open(next)}>"Next bubble"</button>
    } else if play.level is :free(code) {
      <button class="primary" autofocus on.click={opening.open_new_code(code.kind)}>
        "Next bubble"
      </button>
    } else {
      <button class="primary" autofocus on.click={shelf.open()}>"Choose another"</button>
    }
    <div class="replays">
      <button class="ghost" on.click={play.play_again()}>"Play again"</button>
      if play.offers_challenge {
        <button class="ghost" on.click={play.take_challenge()}>"One move fewer"</button>
      }
    </div>
  </section>
}

fn verdict() -> Text {
  par = play.game.puzzle.par()
  match play.stars {
    3 => if play.game.taps.size < par { "That beats par!" } else { "That's par." }
    2 => "Do it in {par} for the third star."
    else => "Do it without a hint for more stars."
  }
}

view Popped() {
  <section class="ending" role="alert">
    <h2>"Pop!"</h2>
    <p>"The moves ran out with {play.game.board.cell_count().with_noun("cell", "cells")} to go."</p>
    <button class="primary" autofocus on.click={play.restart()}>"Try again"</button>
    <button class="ghost" on.click={solution.watch()}>"Watch a solution"</button>
  </section>
}

view Shown() {
  <section class="ending" role="alert">
    <h2>"Your turn"</h2>
    <p>"That's one way, in {moves(play.game.taps.size)}."</p>
    <button class="primary" autofocus on.click={play.restart()}>"Try again"</button>
  </section>
}
