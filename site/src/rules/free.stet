// The bubble that each code names. Every number here decides which one that is, so none may change.
import random
import ./blower { Recipe }
import ./codes { BubbleSize, Code, Difficulty, Kind }
import ./habits { Habit, can_win }
import ./puzzle { Puzzle }

// The work is limited by counts and never by a clock, so that every device finds the same bubble.
const candidates_tried = 40
const boards_followed = 600

// Trying more shapes makes for larger patches and a shorter par. A habit then loses more often, and
// has far fewer ties to follow.
table shapes_tried(size: BubbleSize) -> Size {
  :small  => 36
  :medium => 72
  :large  => 120
}

spec fn is_as_promised(puzzle: Puzzle, kind: Kind) -> Bool {
  (board, moves) = (puzzle.board, puzzle.move_limit)
  (columns, rows) = match kind.size {
    :small => (8, 4)
    :medium => (10, 5)
    :large => (12, 5)
  }

  is_full = board.columns.size == columns and every hues in board.columns { hues.size == rows }
  is_full and board.cycle == kind.colors and match kind.difficulty {
    :gentle => moves == puzzle.solution.size + 3
    :tricky => moves == puzzle.solution.size + 1 and not can_win(:largest_patch, board, moves)
    :fiendish => moves == puzzle.solution.size
      and not can_win(:largest_patch, board, moves)
      and not can_win(:fewest_patches, board, moves)
  }
}

// The rare code whose candidates all fail shares the bubble of its kind's number 1. A test finds
// each of those, so no code is left without a bubble or keeps a player waiting.
pub fn puzzle_for(code: Code) -> Puzzle {
  claim is_as_promised(result, code.kind)

  search(code) else search(Code { ..code, serial: 1 }) else panic("a kind has no number 1")
}

fn search(code: Code) -> Puzzle? {
  claim if result is some(puzzle) { is_as_promised(puzzle, code.kind) }

  kind = code.kind
  recipe = Recipe {
    columns: kind.size.columns,
    rows: kind.size.rows,
    cycle: kind.colors,
    spare_moves: kind.difficulty.spare_moves,
    shapes_tried: shapes_tried(kind.size),
  }

  var rng = random.new(seed_for(code))
  for _ in 0..candidates_tried {
    puzzle = blower.blow_once(recipe, edit rng) else continue
    if follows(puzzle, recipe) and is_hard_enough(puzzle, kind.difficulty) { return puzzle }
  }

  none
}

fn seed_for(code: Code) -> Int {
  code.serial * 1000 + Int(code.kind.size) * 100 + code.kind.colors * 10 + Int(code.kind.difficulty)
}

pub proof fn each_code_has_its_own_seed(one: Code, other: Code) {
  claim (seed_for(one) == seed_for(other)) == (one == other)
}

// Nothing is proved of the blower, so its work is checked.
fn follows(puzzle: Puzzle, recipe: Recipe) -> Bool {
  puzzle.board.cycle == recipe.cycle
    and puzzle.board.width() == recipe.columns
    and puzzle.board.columns.all(hues => hues.size == recipe.rows)
    and puzzle.move_limit == puzzle.par() + recipe.spare_moves
}

fn is_hard_enough(puzzle: Puzzle, difficulty: Difficulty) -> Bool {
  match difficulty {
    :gentle => true
    :tricky => defeats(puzzle, :largest_patch)
    :fiendish => defeats(puzzle, :largest_patch) and defeats(puzzle, :fewest_patches)
  }
}

fn defeats(puzzle: Puzzle, habit: Habit) -> Bool {
  habit.surely_loses(puzzle.board, puzzle.move_limit, boards_followed)
}
