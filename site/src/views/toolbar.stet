// The top of the page.
import icons { Icon }
import widgets/tooltips
import ../state/dialogs
import ../state/sound
import ./shelf

pub view Toolbar() {
  <header>
    <h1>"Draining Bubble Colors"</h1>
    <button class="ghost" on.click={shelf.open()}><Icon name={icons.bubbles}/>"Bubbles"</button>
    <button
      class="ghost icon"
      aria-label={if sound.is_on { "Mute" } else { "Unmute" }}
      data-tip={if sound.is_on { "Mute" } else { "Unmute" }}
      on.click={sound.toggle()}
    >
      <Icon name={if sound.is_on { icons.volume_2 } else { icons.volume_x }}/>
    </button>
    <button
      class="ghost icon"
      aria-label="How to play"
      data-tip="How to play"
      on.click={dialogs.open(:help)}
    >
      <Icon name={icons.circle_question_mark}/>
    </button>
  </header>
  <tooltips.Tooltips/>
}
