// The key to the colors, in the order that a falling cell goes through them.
import icons { Icon }
import ../picture/tints { Tint }
import ../state/play

pub view Cycle() {
  <div class="cycle">
    <span>"Each row:"</span>
    <ol aria-label="The cycle of colors">
      for tint in Tint.all[..play.game.board.cycle] {
        <li><Swatch tint={tint}/><Icon name={icons.chevron_right}/></li>
      }
      <li><Swatch tint={tints.of(0)}/></li>
    </ol>
  </div>
}

view Swatch(tint: Tint) {
  <span class="swatch" style.background-color="rgb({tint.red} {tint.green} {tint.blue})">
    <Mark tint={tint}/>
    <span class="sr-only">{tint.name}</span>
  </span>
}

pub view Mark(tint: Tint) {
  <svg class="mark" viewBox="-11 -11 22 22" aria-hidden="true"><path d={tint.mark}/></svg>
}
