// What's kept between visits: the stars that were earned, and the game that was under way.
import json { Json }
import ./board { Spot }
import ./game { Game }

pub type Stars = Int where 0 <= it <= 3

// How much the page has helped with a try.
pub type Help = unaided | hinted | shown
Help is Json

// One star is for clearing the bubble, another for doing it unaided, and the last for making par.
pub fn stars_for(game: Game, help: Help) -> Stars {
  claim (result > 0) == (game.board.is_empty() and help != :shown)
  claim (result >= 2) == (game.board.is_empty() and help == :unaided)
  claim (result == 3) == (result >= 2 and game.taps.size <= game.puzzle.solution.size)

  if game.outcome() != :cleared { return 0 }
  match help {
    :shown => 0
    :hinted => 1
    :unaided => if game.taps.size <= game.puzzle.par() { 3 } else { 2 }
  }
}

// The best result for each level, by its key.
pub data Record { stars: Map<Text, Stars> = Map() }
Record is Json

pub fn Record.stars_at(self, key: Str) -> Stars { @stars.get(key) else 0 }

pub fn Record.add(edit self, key: Str, stars: Stars) {
  claim (@stars.get(key) else 0) == max(stars, (old @stars).get(key) else 0)
  claim every other: Text { other == key or @stars.get(other) == (old @stars).get(other) }

  if stars > @stars_at(key) { @stars[key] = stars }
}

// Only the taps are kept. They're played again on the next visit, so no saved game can break a
// rule.
pub data Bookmark { level: Text = "1", taps: List<Spot> = [], help: Help = :unaided }
Bookmark is Json
