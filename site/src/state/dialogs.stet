// The dialogs that are open.
import time { Date }
import ./aiming

pub type Dialog = shelf(today: Date) | help | uncopied(link: Text)

// The last one is on top. A browser can be slow to refuse a link, so that may open over another.
pub var shown: List<Dialog> = []

pub fn open(take dialog: Dialog) {
  if not @shown.has(dialog) { @shown.push(dialog) }
}

// Closes the one on top, which is the only one that the player can reach.
pub fn close() {
  _ = @shown.pop()
  aiming.wait_out_double_click()
}

pub fn close_all() {
  @shown.clear()
  aiming.wait_out_double_click()
}
