import random
import ./maker { make_puzzle }
import ./samples {
  a, b, c, d, board_from, mark, ruled_in, ruled_out, small_chart, small_clues, struck,
}
import ./tapes { Show, Tape }

fn hint_for(weeks: Str, rulings: [Ruling] = []) -> Hint? {
  puzzle = Puzzle.of(small_chart(), small_clues()) else panic("the sample isn't a puzzle")
  find_hint(puzzle, board_from(weeks, rulings))
}

test "a hint cites a remark only when no square can do without one" {
  expect hint_for("") == :square(mark(b, 0, 2), :remark(small_clues()[0]))
  expect hint_for("AB .B AB") == :square(mark(a, 1, 1), :no_return)
  expect hint_for("AB .B AB", [ruled_in(d, 5), struck(d, 5, 1)])
    == :square(mark(d, 5, 2), :board_alone)
  expect hint_for("", [ruled_out(a, 4), ruled_out(d, 4), struck(b, 4, 1)])
    == :square(mark(c, 4, 1), :board_alone)
}

test "a mistake comes before any step, and a record before a ruling" {
  expect hint_for(".B C.") == :mistake(mark(c, 1, 1))
  expect hint_for(".B C.", [ruled_out(b, 0)]) == :mistake(mark(c, 1, 1))
  expect hint_for(".B", [ruled_in(a, 0), ruled_out(b, 0)]) == :wrong_ruling(ruled_out(b, 0))
}

test "a finished board needs no hint" { expect hint_for("AB AB AB BC CB CD") is none }

// Whether a glance at the board shows that this song can't be in this square.
fn is_shut_out(board: Board, song: Song, week: Int, position: Int) -> Bool {
  board.rulings.has(struck(song, week, position))
    or board.rulings.has(ruled_out(song, week))
    or not board.has_room_for(mark(song, week, position))
}

fn is_plain(board: Board, shape: Shape, ruling: Ruling) -> Bool {
  (song, week) = (ruling.song, ruling.week)
  board.rulings.has(ruling) or board.position_of(song, week) is not none or match ruling.kind {
    :struck(position) => is_shut_out(board, song, week, position)
    :ruled_in => false
    :ruled_out => every position in 1..=shape.positions { is_shut_out(board, song, week, position) }
  }
}

// Takes hints until the chart is restored, and returns how many it took.
fn follow_hints(puzzle: Puzzle, take board: Board) -> Int {
  var taken = 0
  while find_hint(puzzle, board) is some(hint) {
    expect hint is :square(_, _) | :rulings(_, [_, ..], :no_return | :remark(_))
    if hint is :rulings(_, rulings, _) {
      for ruling in rulings {
        var others = copy board
        for other in rulings {
          if other != ruling { others.make(other) }
        }

        expect ruling.is_within(puzzle.shape()) and not is_plain(others, puzzle.shape(), ruling)
      }
    }

    hint.apply_to(edit board)
    taken += 1
  }

  expect board.shows(puzzle.answer)
  taken
}

test "hints alone finish a tape, in three for each square, and offer nothing that's plain" {
  set_time_limit(120s)
  puzzle =
    make_puzzle(Tape { show: each(Show.breakfast, :drivetime, :midnight), number: each(1, 2) })
  expect follow_hints(puzzle, Board()) <= 3 * week_count * puzzle.shape().positions
}

test "hints finish a tape, whichever records and rulings the player has got right" (
  tape: Tape,
  seed: u32,
) {
  set_time_limit(120s)
  puzzle = make_puzzle(tape)
  shape = puzzle.shape()
  answer = Board.showing(puzzle.answer).records
  var rng = random.new(seed), board = Board()
  filled = rng.below(answer.size)
  for record in rng.sample(answer, filled) { board.place(record) }
  for _ in 0..rng.below(4) * rng.below(100) {
    (song, week) = (rng.below(shape.songs), rng.below(week_count))
    position = 1 + rng.below(shape.positions)
    ruling =
      [struck(song, week, position), ruled_in(song, week), ruled_out(song, week)][rng.below(3)]
    if ruling.is_right(puzzle.answer) { board.make(ruling) }
  }

  expect follow_hints(puzzle, board) >= answer.size - filled
}
