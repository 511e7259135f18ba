// A player's time with one bubble: the try on the board, and the one that a restart set aside.
import ./board { Spot }
import ./bookmark { Bookmark }
import ./game { Fall, Game }
import ./hint { Hint }
import ./puzzle { Puzzle }
import ./tries { Try }

pub type Sitting { pub readonly current: Try, pub readonly set_aside: Try? }
  // A try that has ended, or was showing the solution, can never be brought back.
  claim if @set_aside is some(left) { left.game.outcome() == :playing and left.help != :shown }
  // Bringing one back never costs a move or a hint of the new try, and never changes the bubble.
  claim if @set_aside is some(left) { @current == left.restarted() and left != @current }

pub fn Sitting.new(take puzzle: Puzzle) -> Sitting {
  Sitting { current: Try.with_usual_moves(puzzle), set_aside: none }
}

pub fn Sitting.tap(edit self, spot: Spot) -> Fall? {
  claim result == (old @current).game.preview(spot)
  claim if result is none { self == old self } else { @set_aside is none }
  claim @current.help == old @current.help and @current.promised == old @current.promised
  claim @current.restarted() == (old @current).restarted()

  move = try @current.game.tap(spot)
  @set_aside = none
  move
}

pub fn Sitting.count_hint(edit self) {
  claim @current == Try { ..old @current, help: :hinted } and @set_aside is none

  @set_aside = none
  @current.help = :hinted
}

// The hint has to have been counted first, so none is found for free.
pub fn Sitting.find_hint(edit self) -> Hint {
  require @current.game.outcome() == :playing and @current.help == :hinted
  claim @current.help == :hinted and @current.game == old @current.game and @set_aside is none

  hint.give(@current.game, edit @current.promised)
}

pub fn Sitting.begin_solution(edit self) {
  claim @current.game == (old @current).game.at_start() and @current.help == :shown

  @set_aside = none
  @current = Try { game: @current.game.at_start(), help: :shown }
}

pub fn Sitting.restart(edit self) {
  claim @current == (old @current).restarted()

  if @current.is_fresh() { return }
  left = replace(edit @current, @current.restarted())
  @set_aside = if left.is_under_way() { left } else { none }
}

// Returns the challenge that's on offer, if there is one.
pub fn Sitting.one_move_fewer(self) -> Sitting? {
  claim result?.current == @current.one_move_fewer()
  claim if result is some(next) { not next.can_undo() }

  Sitting { current: try @current.one_move_fewer(), set_aside: none }
}

pub fn Sitting.can_undo(self) -> Bool { @set_aside is not none or @current.game.can_undo() }

// Takes back the restart, if that's still on offer, and otherwise the last tap.
pub fn Sitting.undo(edit self) {
  claim if old @set_aside is some(left) { @current == left and @set_aside is none }
  claim @current.restarted() == (old @current).restarted()

  // A pop is final, and no undo washes out a hint.
  claim if (old @current).game.outcome() != :playing { self == old self }
  claim if old @current.help != :unaided { @current.help == old @current.help }

  if @set_aside.take() is some(left) { @current = left } else { @current.game.undo() }
}

pub fn Sitting.bookmark(self, key: Str) -> Bookmark {
  left = @set_aside else return Bookmark.of(@current, key)
  Bookmark { ..Bookmark.of(left, key), is_set_aside: true }
}

pub fn Sitting.resumed(bookmark: Bookmark, take puzzle: Puzzle) -> Sitting {
  var sitting = Sitting { current: bookmark.resumed(puzzle), set_aside: none }
  if bookmark.is_set_aside { sitting.restart() }
  sitting
}

pub proof fn leaving_forgets_nothing(left: Sitting, key: Str) {
  require left.current.help != :shown
  claim Sitting.resumed(left.bookmark(key), left.current.game.puzzle) == left
}

pub proof fn a_restart_can_be_undone(before: Sitting) {
  claim if before.current.is_under_way() { undone(restarted(before)) == before }
  claim restarted(restarted(before)) == restarted(before)
  claim if before.current.game.outcome() != :playing or before.current.help == :shown {
    not restarted(before).can_undo()
  }
}

fn restarted(take sitting: Sitting) -> Sitting {
  sitting.restart()
  sitting
}

fn undone(take sitting: Sitting) -> Sitting {
  sitting.undo()
  sitting
}
