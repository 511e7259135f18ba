// The page never saves straight after long work, which is blowing a bubble or searching for a hint.
// A tab hears of the others' saves only between events. So after long work its copy of the storage
// is old, however often it's read, and writing it would wipe out what they saved meanwhile.
//
// Each function here saves before its work if it can, and holds the saves that follow until the
// news has come. Claims in app.stet keep the rest of the page from going around them.
import ../rules/hint { Hint }
import ../rules/levels { Level }
import ../rules/puzzle { Puzzle }
import ../rules/sitting { Sitting }
import ./saved

pub fn blow_and_hold_saves(level: Level) -> Puzzle {
  puzzle = level.puzzle()
  saved.hold_saves()
  puzzle
}

pub fn save_opening_then_blow(level: Level) -> Puzzle {
  saved.keep_opening(level)
  blow_and_hold_saves(level)
}

// Loading the page was long work already, so a link can't save first. It waits for the news, which
// may include the try that it's to open.
pub fn blow_then_wait_to_save_opening(level: Level) -> Puzzle {
  puzzle = blow_and_hold_saves(level)
  await until not saved.hold_saves.running
  saved.keep_opening(level)
  puzzle
}

// The first save has that a hint was taken. The second, which is held, adds its route.
pub fn save_then_search_for_hint(level: Level, edit sitting: Sitting) -> Hint {
  saved.keep_over_any_try(level, sitting)
  found = sitting.find_hint()
  saved.hold_saves()
  saved.keep_over_any_try(level, sitting)
  found
}
