// The button that copies a link to the bubble that's being played.
import browser
import icons { Icon }
import widgets/toasts
import ../state/address
import ../state/dialogs
import ../state/play
import ./dialog_frame { DialogFrame }

action copy_link() {
  skip if running

  link = address.link_to(play.level)
  if await Clipboard.write(link) {
    toasts.show("Link copied.", kind: :success, duration: 2s)
  } else {
    dialogs.open(:uncopied(link))
  }
}

pub view CopyLink() {
  <button on.click={copy_link()}><Icon name={icons.link}/>"Copy link"</button>
}

pub view UncopiedLink(link: Str) {
  <DialogFrame title="Link to this bubble">
    <p>"This browser wouldn't copy it, so here it is to copy by hand."</p>
    <textarea
      aria-label="Link"
      readonly
      autofocus
      value={link}
      on.mount={element.select()}
    ></textarea>
  </DialogFrame>
}
