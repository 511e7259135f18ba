import browser
import ./rules/first_version
import ./rules/levels { Level }
import ./state/aiming
import ./state/play
import ./state/saved
import ./state/solution
import ./state/sound { Speaker, WebAudio }
import ./views/bubble { Bubble }
import ./views/cycle { Cycle }
import ./views/ending { Ending }
import ./views/keys
import ./views/maps { Maps }
import ./views/panel { Advice, Controls, Forecast, Heading }
import ./views/sharing { CopyResult }
import ./views/shelf { Shelf }
import ./views/toolbar { Toolbar }

with Speaker = WebAudio {}

// Only a move, a hint or an undo may save this tab's try in the place of another tab's.
claim never uses saved.keep_over_any_try except [play.tap, play.ask_for_hint, play.undo]

// Apart from the page's own solution, a move is made only where its preview is checked.
claim never uses play.tap except [aiming.choose, solution.play_through]

// Making a puzzle is long work, so it's done where the saves that follow are held.
claim never uses Level.puzzle except [
  play.make_puzzle,
  play.stand_in,
  first_version.with_lone_bookmark,
]

// Back and Forward can bring the page back just as it was left, however much has been played since.
task resume_on_return {
  window.on_pageshow(event => if event.persisted {
    shelf.close()
    sharing.close()
    toolbar.close_help()
    play.resume()
  })
}

view Page() {
  if play.has_started { <Screen/> }
}

view Screen() {
  <div class="page" on.keydown={keys.press(event)}>
    <Toolbar/>
    <main>
      <Heading/>
      <Advice/>
      <div class="stage">
        <Bubble/>
        if not play.is_draining { <Ending/> }
      </div>
      <Cycle/>
      <Maps/>
      <Forecast/>
      <Controls/>
    </main>
    <Shelf/>
    <CopyResult/>
  </div>
}
