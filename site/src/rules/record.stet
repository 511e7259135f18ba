// The stars that a win earns, and the most that each bubble has earned.
import json { Json }
import ./game { Game }
import ./tries { Help }

pub type Stars = Int where 0 <= it <= 3

// One star is for clearing the bubble, another for doing it unaided, and the last for making par.
pub fn stars_for(game: Game, help: Help) -> Stars {
  claim (result > 0) == (game.board.is_empty() and help != :shown)
  claim (result >= 2) == (game.board.is_empty() and help == :unaided)
  claim (result == 3) == (result >= 2 and game.taps.size <= game.puzzle.solution.size)

  if game.outcome() != :cleared { return 0 }
  match help {
    :shown => 0
    :hinted => 1
    :unaided => if game.taps.size <= game.puzzle.par() { 3 } else { 2 }
  }
}

// These are under their bubbles' keys. This is stored as "record", and its twin is `Bests`.
pub data Record { stars: Map<Text, Stars> = Map() }
Record is Json

pub fn Record.stars_at(self, key: Str) -> Stars { @stars.get(key) else 0 }

pub fn Record.add(edit self, key: Str, stars: Stars) {
  claim (@stars.get(key) else 0) == max(stars, (old @stars).get(key) else 0)
  claim every other: Text { other == key or @stars.get(other) == (old @stars).get(other) }

  if stars > @stars_at(key) { @stars[key] = stars }
}

// Returns the better result for each bubble.
pub fn Record.joined(self, other: Record) -> Record {
  claim every key: Text {
    (result.stars.get(key) else 0) == max(@stars.get(key) else 0, other.stars.get(key) else 0)
  }

  var best = self
  for key, stars in other.stars { best.add(key, stars) }

  best
}
