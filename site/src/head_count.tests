import random
import ./board { Mark }
import ./comebacks { comebacks_on }
import ./lines { moves_on }
import ./maker { make_puzzle }
import ./remarks { Remark }
import ./samples { a, board_from, mark, ruled_in, ruled_out, spelled, struck }
import ./tapes { Show, Tape }

test "a strike, an In and an Out each settle a remark that the records leave open" {
  clues = [
    Clue(Remark { song: a, news: :sits(0, 1) }),
    Clue(Remark { song: a, news: :drops_out(1) }),
  ]
  (rulings, verdicts): (List<Ruling>, List<Verdict>) = each(
    ([], [:open, :open]),
    ([struck(a, 0, 1)], [:broken, :open]),
    ([ruled_in(a, 0), struck(a, 0, 2)], [:kept, :open]),
    ([ruled_in(a, 0), ruled_out(a, 1)], [:open, :kept]),
    ([ruled_in(a, 1)], [:open, :broken]),
  )

  expect verdicts_on(board_from("", rulings), Shape { positions: 2, songs: 4 }, clues) == verdicts
}

test "rulings that the records go against change no tick, cross, tail or return" (
  tape: Tape,
  seed: u32,
) {
  set_time_limit(120s)
  puzzle = make_puzzle(tape)
  shape = puzzle.shape()
  var rng = random.new(seed), board = Board(), ruled = Board()
  for week in 0..week_count {
    filled = if rng.below(2) == 0 { shape.positions } else { rng.below(shape.positions) }
    for row, song in rng.sample(List.filled_by(shape.songs, song => song), shape.songs) {
      if row < filled {
        board.place(mark(song, week, row + 1))
        ruled.place(mark(song, week, row + 1))
        ruled.make(ruled_out(song, week))
        ruled.make(struck(song, week, row + 1))
      } else if filled == shape.positions {
        ruled.make(ruled_in(song, week))
      }
    }
  }

  expect ruled.rulings.all(ruling => face_value.is_clash(ruled, shape, ruling))
  expect verdicts_on(ruled, shape, puzzle.clues) == verdicts_on(board, shape, puzzle.clues)
  expect moves_on(ruled, shape) == moves_on(board, shape)
  expect comebacks_on(ruled, shape) == comebacks_on(board, shape)
}

test "a week with just enough songs placed or In counts as if the rest were Out, and no other does" (
  tape: Tape,
  seed: u32,
) {
  set_time_limit(120s)
  puzzle = make_puzzle(tape)
  shape = puzzle.shape()
  var rng = random.new(seed), board = Board(), outs = List<Ruling>()
  for week in 0..week_count {
    // Each week has one song too few, just enough or one too many. Some are both placed and In.
    count = shape.positions - 1 + rng.below(3)
    for row, song in rng.sample(List.filled_by(shape.songs, song => song), shape.songs) {
      if row < count {
        is_placed = row < shape.positions and rng.below(2) == 0
        if is_placed { board.place(mark(song, week, row + 1)) }
        if not is_placed or rng.below(2) == 0 { board.make(ruled_in(song, week)) }
      } else if count == shape.positions {
        outs.push(ruled_out(song, week))
      }
    }
  }

  var ruled = copy board
  for out in outs { ruled.make(out) }
  expect verdicts_on(board, shape, puzzle.clues)
    == puzzle.clues.map(clue => clue.verdict(face_value.options_on(ruled, shape)))
  expect moves_on(board, shape) == moves_on(ruled, shape)
  expect comebacks_on(board, shape) == comebacks_on(ruled, shape)
}

test "the answer ticks every remark, and any slip from it shows a fault" {
  puzzle =
    make_puzzle(Tape { show: each(Show.breakfast, :drivetime, :midnight), number: each(1, 2, 3) })
  shape = puzzle.shape()
  answer = board_from(spelled(puzzle.answer))
  expect verdicts_on(answer, shape, puzzle.clues).all(verdict => verdict == :kept)
  expect comebacks_on(answer, shape).is_empty()
  for right in answer.records {
    for song in 0..shape.songs {
      if song == right.song { continue }
      var board = copy answer
      board.place(Mark { cell: right.cell, song })
      if answer.position_of(song, right.cell.week) is some(vacated) {
        board.place(mark(right.song, right.cell.week, vacated))
      }

      expect verdicts_on(board, shape, puzzle.clues).has(:broken)
        or not comebacks_on(board, shape).is_empty()
    }
  }
}

test "a full board settles every remark, and either wins or shows a fault" (tape: Tape, seed: u32) {
  set_time_limit(120s)
  puzzle = make_puzzle(tape)
  shape = puzzle.shape()
  var rng = random.new(seed), board = Board.showing(puzzle.answer)
  for _ in 0..12 {
    verdicts = verdicts_on(board, shape, puzzle.clues)
    has_fault = verdicts.has(:broken) or not comebacks_on(board, shape).is_empty()
    expect not verdicts.has(:open) and has_fault != board.shows(puzzle.answer)

    week = rng.below(week_count)
    for row, song in rng.sample(List.filled_by(shape.songs, song => song), shape.positions) {
      board.place(mark(song, week, row + 1))
    }
  }
}
