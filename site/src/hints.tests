import random
import ./maker { make_puzzle }
import ./samples { a, b, c, board_from, mark, small_chart, small_clues }
import ./tapes { Show, Tape }

fn hint_for(weeks: Str) -> Hint? {
  puzzle = Puzzle.of(small_chart(), small_clues()) else panic("the sample isn't a puzzle")
  find_hint(puzzle, board_from(weeks))
}

test "a hint cites only the remarks that it needs" {
  expect hint_for("") == :step(mark(b, 0, 2), [small_clues()[0]])
  expect hint_for("AB .B AB") == :step(mark(a, 1, 1), [])
}

test "a mistake comes before any step" { expect hint_for(".B C.") == :mistake(mark(c, 1, 1)) }

test "a finished board needs no hint" { expect hint_for("AB AB AB BC CB CD") is none }

// How many remarks each hint cites, for a player who does nothing but follow them.
fn walk_through(tape: Tape) -> List<Int> {
  puzzle = make_puzzle(tape)
  var board = Board(), sizes = List<Int>()
  while find_hint(puzzle, board) is some(:step(record, clues)) {
    expect board.song_at(record.cell) is none
    expect clues.all(clue => puzzle.clues.has(clue))
    board.place(record)
    sizes.push(clues.size)
  }

  expect board.shows(puzzle.answer)
  sizes
}

test "hints alone finish a tape" {
  _ = walk_through(Tape { show: each(Show.breakfast, :drivetime, :midnight), number: each(1, 2) })
}

test "there's a step to take, whichever squares the player has got right" (tape: Tape, seed: u32) {
  set_time_limit(120s)
  puzzle = make_puzzle(tape)
  answer = Board.showing(puzzle.answer).records
  var rng = random.new(seed), board = Board()
  filled = rng.below(answer.size)
  for record in rng.sample(answer, filled) { board.place(record) }
  expect find_hint(puzzle, board) is some(:step(_, _))
}
