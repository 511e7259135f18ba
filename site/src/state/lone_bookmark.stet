// The slot in which the page's first version saved its one game. Only that version writes it.
import storage
import ../rules/bookmark { Bookmark }
import ../rules/first_version { with_lone_bookmark }
import ../rules/games { Games }

live slot = storage.slot("bookmark", Bookmark {})

pub fn taken_into(stored: Games) -> Games { with_lone_bookmark(stored, @slot.value) }

pub fn read_again() { @slot.read_again() }
