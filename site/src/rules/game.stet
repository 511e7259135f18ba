// One try at a puzzle, with its move counter.
import ./board { Board, Spot }
import ./fall { after_tap, drain }
import ./patch { is_patch, patch_at }
import ./puzzle { Puzzle, clears }

pub type Outcome = playing | cleared | popped

// What one tap does. The preview and the animation are both drawn from this.
pub data Fall { before: Board, patch: List<Spot>, after: Board }

pub type Game {
  pub readonly puzzle: Puzzle,
  // A challenge allows fewer moves than its puzzle does.
  pub readonly move_limit: Int,
  pub readonly board: Board,
  pub readonly taps: List<Spot>,
  // The board as it was before each tap.
  earlier: List<Board>,
}
  // However short the counter is, the puzzle's solution fits in it.
  claim @puzzle.solution.size <= @move_limit <= @puzzle.move_limit
  claim @earlier.size == @taps.size <= @move_limit
  claim (@earlier.first() else @board) == @puzzle.board
  claim every board in @earlier { not board.is_empty() }
  // Nothing changes the board but the taps, so they're all that has to be saved.
  claim every i, board in @earlier {
    board.has(@taps[i]) and (@earlier.get(i + 1) else @board) == after_tap(board, @taps[i])
  }

pub fn Game.new(take puzzle: Puzzle) -> Game {
  claim result.puzzle == puzzle and result.board == puzzle.board and result.taps.is_empty()
  claim result.move_limit == puzzle.move_limit and result.is_won_by(puzzle.solution)

  Game { move_limit: puzzle.move_limit, board: puzzle.board, taps: [], earlier: [], puzzle }
}

// Returns none unless this is fewer moves than usual, and enough for the puzzle's solution.
pub fn Game.challenge(take puzzle: Puzzle, move_limit: Int) -> Game? {
  claim (result is not none) == (puzzle.solution.size <= move_limit < puzzle.move_limit)
  claim if result is some(game) {
    game.puzzle == puzzle and game.move_limit == move_limit and game.taps.is_empty()
  }

  if not (puzzle.par() <= move_limit < puzzle.move_limit) { return none }
  Game { ..Game(puzzle), move_limit }
}

pub fn Game.is_challenge(self) -> Bool { @move_limit < @puzzle.move_limit }

// Returns this game as it was before its first tap.
pub fn Game.at_start(self) -> Game {
  claim result.puzzle == @puzzle and result.board == @puzzle.board and result.taps.is_empty()
  claim result.move_limit == @move_limit and result.is_won_by(@puzzle.solution)

  Game { ..Game(copy @puzzle), move_limit: @move_limit }
}

pub fn Game.moves_left(self) -> Int {
  claim result >= 0 and result + @taps.size == @move_limit

  @move_limit - @taps.size
}

// A bubble that's emptied by the very last move is cleared, and doesn't pop.
pub fn Game.outcome(self) -> Outcome {
  claim (result == :cleared) == @board.is_empty()
  claim (result == :popped) == (not @board.is_empty() and @taps.size == @move_limit)

  if @board.is_empty() { return :cleared }
  if @moves_left() == 0 { :popped } else { :playing }
}

// Returns what a tap here would do, or none if it would be refused.
pub fn Game.preview(self, spot: Spot) -> Fall? {
  claim (result is not none) == (@outcome() == :playing and @board.has(spot))
  claim if result is some(fall) {
    fall.before == @board
      and is_patch(@board, spot, fall.patch)
      and fall.after == drain(@board, fall.patch)
  }

  if @outcome() != :playing or not @board.has(spot) { return none }
  patch = patch_at(@board, spot)
  Fall { before: @board, after: drain(@board, patch), patch }
}

// Does just what the preview showed, at the cost of one move. A refused tap costs nothing.
pub fn Game.tap(edit self, spot: Spot) -> Fall? {
  claim result == (old self).preview(spot)
  claim if result is some(fall) {
    @board == fall.after
      and @taps == old @taps + [spot]
      and @puzzle == old @puzzle
      and @move_limit == old @move_limit
      and @earlier == old @earlier + [old @board]
  } else {
    identical(self, old self)
  }

  claim terminates
  claim never panics

  fall = try @preview(spot)
  @taps.push(spot)
  @earlier.push(@board)
  @board = fall.after
  fall
}

pub fn Game.can_undo(self) -> Bool { @outcome() == :playing and not @taps.is_empty() }

// Takes back the last tap, and gives back its move. A game that has ended stays ended.
pub fn Game.undo(edit self) {
  claim if (old self).outcome() == :playing and old @taps.size > 0 {
    @earlier + [@board] == old @earlier
      and @taps == (old @taps)[..@taps.size]
      and @puzzle == old @puzzle
      and @move_limit == old @move_limit
  } else {
    identical(self, old self)
  }

  claim terminates
  claim never panics

  if not @can_undo() { return }
  @board = @earlier.pop() else return
  _ = @taps.pop()
}

// Returns true if these taps would empty the bubble from here, before it pops.
pub fn Game.is_won_by(self, route: [Spot]) -> Bool {
  route.size <= @moves_left() and clears(@board, route)
}

// Makes each of these taps in turn. A saved game can list any number of them.
pub fn Game.follow(edit self, route: [Spot]) {
  // The harm to rule out is a bubble that can't be won by playing the solution that came with it.
  claim if (old self).is_won_by(route) { @outcome() == :cleared }

  // A game that's played again from its taps comes back as it was, with all that can be undone.
  claim every saved: Game {
    if saved.at_start() == old self and saved.taps == route { self == saved }
  }

  claim terminates
  claim never panics

  for done, spot in route {
    invariant if (old self).is_won_by(route) {
      clears(@board, route[done..]) returns _ and @is_won_by(route[done..])
    }

    invariant every saved: Game {
      if saved.at_start() == old self and saved.taps == route {
        @taps == route[..done]
          and @earlier == saved.earlier[..done]
          and @board == (saved.earlier.get(done) else saved.board)
      }
    }

    _ = @tap(spot)
  }
}
