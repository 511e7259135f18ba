// The page's own solution, which plays by itself.
import ../rules/hint { Hint }
import ./play

pub live is_showing = play_through.running

pub fn watch() {
  play.restart_for_solution()
  play_through()
}

pub fn stop() { play_through.stop() }

action play_through() {
  restart if running

  route = copy play.game.puzzle.solution
  for done, spot in route {
    play.show_hint(Hint { undos: 0, route: copy route[done..] })
    await sleep(1.2s)
    play.tap(spot)
    await until not play.is_draining
  }
}
