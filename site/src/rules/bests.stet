// The fewest moves in which each bubble has been won unaided.
import json { Json }
import ./tries { Try }

// These are under their bubbles' keys. This is stored as "bests", and its twin is `Record`.
pub data Bests { moves: Map<Text, Int> = Map() }
Bests is Json

// Having no best is worse than having any.
spec fn fewer(one: Int?, other: Int?) -> Int? {
  first = one else return other
  second = other else return one
  min(first, second)
}

// Takes note of a try, which counts only if it was won unaided.
pub fn Bests.add(edit self, key: Str, played: Try) {
  claim if played.game.board.is_empty() and played.help == :unaided {
    @moves.get(key) == fewer((old @moves).get(key), played.game.taps.size)
  } else {
    identical(self, old self)
  }

  claim every other: Text { other == key or @moves.get(other) == (old @moves).get(other) }

  // The harm to rule out is a best that's lost, or gets worse.
  claim every won, before in old @moves { @moves.get(won) is some(after) and after <= before }

  if played.game.outcome() == :cleared and played.help == :unaided {
    @lower(key, played.game.taps.size)
  }
}

// Returns the better result for each bubble.
pub fn Bests.joined(self, other: Bests) -> Bests {
  claim every key: Text {
    result.moves.get(key) == fewer(@moves.get(key), other.moves.get(key))
  }

  var both = self
  for key, moves in other.moves { both.lower(key, moves) }

  both
}

fn Bests.lower(edit self, key: Str, moves: Int) {
  @moves[key] = min(moves, @moves.get(key) else moves)
}
