// How a tab's saves get into the stored games, and the proofs of what comes back. Each save waits
// in line until it's written, which is at once unless saves are held or the browser refuses them.
import ./bookmark { Bookmark }
import ./games { Games, Save }
import ./puzzle { Puzzle }
import ./sitting { Sitting }

// A save that the browser doesn't have yet. At the time, it had the try `replaces` for that bubble,
// and its latest number in the order of play was `follows`.
pub data Waiting { save: Save, replaces: Bookmark?, follows: Int }

// Puts this save last in line, in place of any that's waiting for the same bubble.
pub fn queue(edit waiting: List<Waiting>, stored: Games, take save: Save) {
  waiting.retain(earlier => earlier.save.key() != save.key())
  waiting.push(Waiting {
    replaces: stored.kept.get(save.key()),
    follows: stored.latest_play_order(),
    save,
  })
}

// Returns the stored games with a tab's waiting saves taken in, oldest first. Where another tab has
// since saved a different try, that's the later save, so it stays. So does the game that it played
// last, unless that's the very try that's replaced.
pub fn with_waiting(stored: Games, waiting: [Waiting]) -> Games {
  claim every key: Text {
    result.kept.get(key) == stored.kept.get(key) or any late in waiting {
      late.save.key() == key and late.replaces == stored.kept.get(key)
    }
  }

  claim if waiting.last() is some(late) and late.replaces == stored.kept.get(late.save.key()) {
    result.kept.get(late.save.key()) == late.save.kept
      and (late.follows != stored.latest_play_order() or result.last == late.save.bookmark)
  }

  // The harm to rule out is a reload, Back or Forward that opens an older game than the latest.
  claim result.last == stored.last or any late in waiting {
    result.last == late.save.bookmark
      and (late.follows == stored.latest_play_order() or late.replaces == stored.last)
  }

  var games = stored
  for late in waiting {
    if stored.kept.get(late.save.key()) != late.replaces { continue }
    is_played_last = late.follows == stored.latest_play_order() or late.replaces == stored.last
    games.keep(late.save, is_played_last: is_played_last)
  }

  games
}

pub proof fn a_try_comes_back_as_it_was(
  stored: Games,
  waiting: List<Waiting>,
  left: Sitting,
  key: Str,
) {
  spec game = left.current.game
  spec games = after_playing(stored, waiting, left, key)
  spec back = games.opened(key, game.puzzle)

  // A challenge that hasn't begun isn't kept, so its bubble opens with the usual moves.
  spec is_unbegun_challenge =
    game.is_challenge() and left.current == left.current.restarted() and left.set_aside is none
  claim if game.outcome() == :playing and left.current.help != :shown and not is_unbegun_challenge {
    back == left
  } else {
    back == Sitting(game.puzzle)
      and back.current.game.moves_left() == game.puzzle.move_limit
      and not back.can_undo()
  }

  claim games.last == left.bookmark(key)
  claim games.is_under_way(key) == left.current.is_under_way()

  prove games.kept.get(key) == Save.of(left, key).kept
  if left.current.help != :shown { sitting.leaving_forgets_nothing(left, key) }
}

pub proof fn playing_one_bubble_changes_no_other(stored: Games, played: Sitting, key: Str) {
  claim every other: Text {
    other == key or after_playing(stored, [], played, key).kept.get(other) == stored.kept.get(other)
  }
}

// A code or a link opens a bubble and saves it at once. The harm to rule out is a try lost by that.
pub proof fn opening_a_bubble_loses_no_try(stored: Games, key: Str, puzzle: Puzzle) {
  spec after = after_saving(stored, [], stored.opening(key))
  claim every bubble: Text { after.kept.get(bubble) == stored.kept.get(bubble) }
  claim after.last.level == key
    and Sitting.resumed(after.last, puzzle) == stored.opened(key, puzzle)
}

// This tab saved `left`. Either it's alone, or another tab then saved `theirs`.
pub proof fn starting_afresh_loses_no_other_tabs_try(
  stored: Games,
  left: Sitting,
  theirs: Sitting,
  fresh: Sitting,
  key: Str,
) {
  spec alone = after_playing(stored, [], left, key)
  claim alone.replacing_own_try(left, fresh, key) == Save.of(fresh, key)

  spec before = after_playing(alone, [], theirs, key)
  spec after = after_saving(before, [], before.replacing_own_try(left, fresh, key))
  claim if before.kept.get(key) != alone.kept.get(key) {
    after.last == Bookmark.of(fresh.current, key)
      and every bubble: Text { after.kept.get(bubble) == before.kept.get(bubble) }
  }
}

// The harm to rule out is the shelf going back to a try that has popped or had a hint elsewhere.
pub proof fn going_back_ignores_no_other_tab(
  stored: Games,
  mine: Sitting,
  theirs: Sitting,
  key: Str,
) {
  spec alone = after_playing(stored, [], mine, key)
  claim not alone.has_overtaken(mine, key)

  spec both = after_playing(alone, [], theirs, key)
  claim if mine.current.is_under_way() and not both.has_overtaken(mine, key) {
    theirs.current.game.outcome() == :playing
      and theirs.current.help == mine.current.help
      and theirs.current.game.taps == mine.current.game.taps
  }
}

fn after_playing(stored: Games, take waiting: List<Waiting>, sitting: Sitting, key: Str) -> Games {
  after_saving(stored, waiting, Save.of(sitting, key))
}

// This is what a tab writes, and what it goes by if that's refused.
fn after_saving(stored: Games, take waiting: List<Waiting>, take save: Save) -> Games {
  queue(edit waiting, stored, save)
  with_waiting(stored, waiting)
}
