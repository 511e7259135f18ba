// The page's first version saved a single game, as a lone bookmark. This takes that in.
import ./bookmark { Bookmark }
import ./games { Games, Save }
import ./levels { Level }
import ./sitting { Sitting }

// That version may still be open in a tab, so each change to its bookmark counts as a save.
// `inherited` is the bookmark as it was when it was last taken in.
pub fn with_lone_bookmark(stored: Games, bookmark: Bookmark) -> Games {
  claim if bookmark == stored.inherited { result == stored }
  claim every other: Text {
    other == bookmark.level or result.kept.get(other) == stored.kept.get(other)
  }

  if bookmark == stored.inherited { return stored }
  level = Level.from_key(bookmark.level) else return stored
  var games = Games { ..stored, inherited: bookmark }
  games.keep(Save.of(Sitting.resumed(bookmark, level.puzzle()), bookmark.level))
  games
}
