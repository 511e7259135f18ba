// The button that copies a link to the bubble that's being played.
import browser
import icons { Icon }
import widgets/dialog { Dialog }
import widgets/toasts
import ../state/address
import ../state/aiming
import ../state/play

var uncopied: Text? = none

action copy_link() {
  skip if running

  link = address.link_to(play.level)
  if await Clipboard.write(link) {
    toasts.show("Link copied.", kind: :success, duration: 2s)
  } else {
    @uncopied = link
  }
}

pub fn close() {
  @uncopied = none
  aiming.wait_out_double_click()
}

pub view CopyLink() {
  <button on.click={copy_link()}><Icon name={icons.link}/>"Copy link"</button>
}

// This says what came of the button.
pub view CopyResult() {
  <toasts.ToastList/>
  if @uncopied is some(link) {
    <Dialog aria-label="Link to this bubble" on.close={close()}>
      <header>
        <h2>"Link to this bubble"</h2>
        <button class="ghost icon" aria-label="Close" on.click={close()}>
          <Icon name={icons.x}/>
        </button>
      </header>
      <p>"This browser wouldn't copy it, so here it is to copy by hand."</p>
      <textarea
        aria-label="Link"
        readonly
        autofocus
        value={link}
        on.mount={element.select()}
      ></textarea>
    </Dialog>
  }
}
