// Whether this tab's try has been overtaken, which means that another tab has kept, changed or
// ended its bubble's kept try.
import ./play
import ./saved

live storage_shows_it = saved.games.has_overtaken(play.sitting, play.level.key())

// Another tab's try can come and go, and leave nothing in storage to show for it.
var was_seen = false

task watch {
  run while not @was_seen and @storage_shows_it

  @was_seen = true
}

pub fn have_overtaken() -> Bool {
  if @was_seen { return true }
  saved.read_again()
  @storage_shows_it
}

// What other tabs did no longer counts once this one has saved over it, or begun another try.
pub fn forget() { @was_seen = false }
