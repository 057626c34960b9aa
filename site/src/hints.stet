// Finds what a stuck player should look at next.
import ./board { Board, Cell, Mark, cells_of }
import ./chart { Chart, Shape }
import ./clues { Clue }
import ./puzzle { Puzzle }
import ./remarks { Remark }
import ./rulings { Ruling }
import ./solver { deduce, fits, owner_of }

// A step's clues are enough to settle it, together with the records that are on the board.
pub type Hint = mistake(record: Mark) | wrong_ruling(ruling: Ruling) | step(record: Mark, clues: List<Clue>)

// The square that the hint points to.
pub fn Hint.cell(self) -> Cell? {
  match self {
    :mistake(record) | :step(record, _) => record.cell
    :wrong_ruling(ruling) =>
      if ruling.kind is :struck(position) { Cell { week: ruling.week, position } } else { none }
  }
}

pub fn Hint.cites(self, remark: Remark) -> Bool {
  self is :step(_, clues) and clues.any(clue => clue.remark == remark)
}

// Returns none if the board is finished.
pub fn find_hint(puzzle: Puzzle, board: Board) -> Hint? {
  // It reports a mistake whenever there is one, and never blames a record that's right.
  claim (result is some(:mistake(_))) == not board.agrees_with(puzzle.answer)
  claim if result is some(:mistake(record)) {
    board.records.has(record) and not record.is_right(puzzle.answer)
  }

  // A wrong ruling comes next, and likewise.
  claim (result is some(:wrong_ruling(_))) == (board.agrees_with(puzzle.answer)
    and any ruling in board.rulings { not ruling.is_right(puzzle.answer) })
  claim if result is some(:wrong_ruling(ruling)) {
    board.rulings.has(ruling) and not ruling.is_right(puzzle.answer)
  }

  claim if result is some(:step(record, clues)) {
    record.is_right(puzzle.answer) and follows(record, board, puzzle.shape(), clues)
  }

  // A step is on an empty square of this chart, and cites only remarks that are on the tape.
  claim if result is some(:step(record, clues)) {
    record.cell.position <= puzzle.shape().positions
      and board.song_at(record.cell) is none
      and every clue in clues { puzzle.clues.has(clue) }
  }

  // Revealing it never pushes one of the player's records off the board.
  claim if result is some(:step(record, _)) { board.has_room_for(record) }

  if board.records.first_where(record => not record.is_right(puzzle.answer)) is some(wrong) {
    return Hint.mistake(wrong)
  }

  if board.rulings.first_where(ruling => not ruling.is_right(puzzle.answer)) is some(wrong) {
    return Hint.wrong_ruling(wrong)
  }

  clues = few_clues(board, puzzle.shape(), puzzle.clues)
  Hint.step(try next_record(board, puzzle.shape(), clues), clues)
}

spec fn follows(record: Mark, board: Board, shape: Shape, clues: [Clue]) -> Bool {
  every chart: Chart {
    if fits(chart, shape, clues) and board.admits(chart) { record.is_right(chart) }
  }
}

// The first empty cell that these clues settle.
fn next_record(board: Board, shape: Shape, clues: [Clue]) -> Mark? {
  claim if result is some(record) { follows(record, board, shape, clues) }
  claim if result is some(record) {
    record.cell.position <= shape.positions and board.song_at(record.cell) is none
  }

  var options = board.options(shape)
  deduce(edit options, shape, clues)
  for cell in cells_of(shape) {
    if board.song_at(cell) is none and owner_of(options, cell.week, cell.position) is some(song) {
      return Mark { cell, song }
    }
  }

  none
}

// Looks for one clue that settles a cell, then for two, and then for a set with none to spare.
fn few_clues(board: Board, shape: Shape, all_clues: [Clue]) -> List<Clue> {
  claim every clue in result { all_clues.has(clue) }

  if next_record(board, shape, []) is not none { return [] }

  options = board.options(shape)
  clues = all_clues.filter(clue => clue.verdict(options) == :open)
  for clue in clues {
    if next_record(board, shape, [clue]) is not none { return [clue] }
  }

  for index, clue in clues {
    for other in clues[..index] {
      if next_record(board, shape, [other, copy clue]) is not none { return [other, clue] }
    }
  }

  best_pared(board, shape, clues)
}

// Which clues are left depends on the order that they're tried in, so this tries two.
fn best_pared(board: Board, shape: Shape, clues: [Clue]) -> List<Clue> {
  claim every clue in result { clues.has(clue) }

  by_week = clues.sorted_by(clue => clue.remark.week() else 0)
  early = pared(board, shape, by_week)
  late = pared(board, shape, by_week.reversed())
  if early.size <= late.size { early } else { late }
}

fn pared(board: Board, shape: Shape, take clues: List<Clue>) -> List<Clue> {
  claim every clue in result { (old clues).has(clue) }

  for index in reverse 0..clues.size {
    spare = clues.remove(index)
    if next_record(board, shape, clues) is none { clues.insert(index, spare) }
  }

  clues
}
