import browser
import widgets/toasts
import ./rules/first_version
import ./rules/levels { Level }
import ./rules/sitting { Sitting }
import ./state/aiming
import ./state/dialogs
import ./state/long_work
import ./state/opening
import ./state/play
import ./state/saved
import ./state/solution
import ./state/sound { Speaker, WebAudio }
import ./views/bubble { Bubble }
import ./views/cycle { Cycle }
import ./views/ending { Ending }
import ./views/help { Help }
import ./views/keys
import ./views/maps { Maps }
import ./views/panel { Advice, Controls, Forecast, Heading }
import ./views/sharing { UncopiedLink }
import ./views/shelf { Shelf }
import ./views/toolbar { Toolbar }

with Speaker = WebAudio {}

// Only a move, a hint or an undo may save this tab's try in the place of another tab's.
claim never uses saved.keep_over_any_try except [play.tap, play.ask_for_hint, play.undo]

// Apart from the page's own solution, a move is made only where its preview is checked.
claim never uses play.tap except [aiming.choose, solution.play_through]

// Blowing a bubble and searching for a hint are long work, so they're done where the saves that
// follow are held.
claim never uses Level.puzzle except [
  long_work.blow_and_hold_saves,
  play.stand_in,
  first_version.with_lone_bookmark,
]

claim never uses Sitting.find_hint except [long_work.save_then_search_for_hint]

// Back and Forward can bring the page back just as it was left, however much has been played since.
task resume_on_return {
  window.on_pageshow(event => if event.persisted {
    dialogs.close_all()
    opening.resume_last_played()
  })
}

view Page() {
  if opening.has_opened_first { <Screen/> }
}

view Screen() {
  <div class="page" on.keydown={keys.press(event)}>
    <Toolbar/>
    <main>
      <Heading/>
      <Advice/>
      <div class="stage">
        <Bubble/>
        if not play.is_draining { <Ending/> }
      </div>
      <Cycle/>
      <Maps/>
      <Forecast/>
      <Controls/>
    </main>
    <toasts.ToastList/>
    for i, dialog in dialogs.shown key i {
      match dialog {
        :shelf(today) => <Shelf today={today}/>
        :help => <Help/>
        :uncopied(link) => <UncopiedLink link={link}/>
      }
    }
  </div>
}
