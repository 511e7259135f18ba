// The page's address, which can name a bubble.
import browser
import locale
import router
import ../rules/codes { tidied }
import ../rules/levels { Level }
import ../rules/links { Destination, destination }

// Where the link that opened the page led, until the player goes on.
pub var arrival: Destination? = none

pub fn note_arrival(arrival: Destination?) { @arrival = arrival }

pub fn link_to(level: Level) -> Text {
  "{window.origin}{window.location.pathname}?bubble={level.key()}"
}

// Takes any link out of the address, so that a reload opens the game that was played last.
pub fn take_link() -> Destination? {
  name = try router.query("bubble")
  router.replace(Href.on_this_site(window.location.pathname) else "/")
  destination(tidied(name), try locale.local_date(Clock.now()))
}
