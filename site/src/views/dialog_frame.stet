// What every dialog has: a heading, a Close button, and a way out by Escape or a click outside.
import icons { Icon }
import widgets/dialog { Dialog }
import ../state/dialogs

pub view DialogFrame(title: Str, subtitle: Str? = none, children: view(), ...dialog) {
  <Dialog aria-label={title} on.close={dialogs.close()} ...>
    <header>
      if subtitle is some(words) {
        <hgroup><h2>{title}</h2><p>{words}</p></hgroup>
      } else {
        <h2>{title}</h2>
      }
      <button class="ghost icon" aria-label="Close" on.click={dialogs.close()}>
        <Icon name={icons.x}/>
      </button>
    </header>
    children()
  </Dialog>
}
