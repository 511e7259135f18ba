import ./state/play
import ./state/sound { Speaker, WebAudio }
import ./views/bubble { Bubble }
import ./views/cycle { Cycle }
import ./views/ending { Ending }
import ./views/keys
import ./views/maps { Maps }
import ./views/panel { Advice, Controls, Forecast, Heading }
import ./views/sharing { CopyResult }
import ./views/shelf { Shelf }
import ./views/toolbar { Toolbar }

with Speaker = WebAudio {}

view Page() {
  <div class="page" on.keydown={keys.press(event)}>
    <Toolbar/>
    <main>
      <Heading/>
      <Advice/>
      <div class="stage">
        <Bubble/>
        if not play.is_draining { <Ending/> }
      </div>
      <Cycle/>
      <Maps/>
      <Forecast/>
      <Controls/>
    </main>
    <Shelf/>
    <CopyResult/>
  </div>
}
