import random
import ./lines { moves_on }
import ./maker { make_puzzle }
import ./remarks { Remark }
import ./samples { a, b, c, board_from, mark, ruled_in, ruled_out, small_chart, spelled, struck }
import ./tapes { Show, Tape }

const top_two = Shape { positions: 2, songs: 4 }
const first_cell = Cell { week: 0, position: 1 }

test "a record moves within its week, and pushes out the one that was there" {
  var board = board_from("AB AB")
  board.place(mark(a, 0, 2))
  expect board.song_at(first_cell) is none and board.position_of(b, 0) is none
  expect board.position_of(a, 0) == 2 and board.position_of(a, 1) == 1
}

test "notes hide while a record makes them pointless, and then come back" {
  var board = Board()
  for song in [c, a, b, c] { board.toggle_note(mark(song, 0, 1)) }
  expect board.notes_at(first_cell) == [a, b]
  board.place(mark(a, 0, 2))
  expect board.notes_at(first_cell) == [b]
  board.place(mark(a, 0, 1))
  expect board.notes_at(first_cell) == []
  board.erase(first_cell)
  expect board.notes_at(first_cell) == [a, b]
  board.erase(first_cell)
  expect board.is_empty()
}

test "In and Out replace each other, and nothing else" {
  others: List<Ruling> = [struck(a, 0, 1), ruled_in(a, 1), ruled_in(b, 0)]
  var board = board_from("", others)
  for ruling in [ruled_in(a, 0), ruled_out(a, 0), ruled_out(a, 0), ruled_in(a, 0)] {
    board.make(ruling)
    expect board.rulings == others + [ruling]
  }
}

test "erasing takes a square's record, and then its notes and strikes" {
  others: List<Ruling> = [struck(b, 0, 2), struck(b, 1, 1), ruled_out(c, 0)]
  var board = board_from("A.", others + [struck(b, 0, 1)])
  board.toggle_note(mark(a, 0, 1))
  board.erase(first_cell)
  expect board.rulings.size == 4 and board.notes_at(first_cell) == [a]
  board.erase(first_cell)
  expect board == board_from("", others) and not board.is_empty()
}

test "a note hides while a strike or an Out excludes it" {
  var board = board_from("", [ruled_in(b, 0), struck(b, 0, 2), ruled_out(b, 1)])
  for song in [a, b] { board.toggle_note(mark(song, 0, 1)) }
  ruling = each(struck(a, 0, 1), ruled_out(a, 0))
  board.make(ruling)
  expect board.notes_at(first_cell) == [b]
  board.withdraw(ruling)
  expect board.notes_at(first_cell) == [a, b]
}

test "a gap is a comeback only once there's no room in it" {
  expect not board_from("AB .B AB").is_comeback(top_two, a, 2)
  expect board_from("AB CB AB").is_comeback(top_two, a, 2)
  expect board_from("A. .. CB .. A.").is_comeback(top_two, a, 4)
  expect not board_from("AB CB AB").is_comeback(top_two, c, 1)
}

// The weeks in which A is back, counting from 0.
fn weeks_back(weeks: Str, rulings: [Ruling]) -> List<Int> {
  board_from(weeks, rulings)
    .comebacks(top_two)
    .filter(spot => spot.song == a)
    .map(spot => spot.week)
}

test "an In counts as a record in a comeback, and an Out as a full week" {
  expect weeks_back("A. .. A.", [ruled_out(a, 1)]) == [2]
  expect weeks_back(".. BC .. .. A.", [ruled_in(a, 0), ruled_in(a, 3)]) == [3, 4]
  expect weeks_back("A. .. A.", [struck(a, 1, 1), struck(a, 1, 2)]) == []
}

test "a ruling that the records go against makes no comeback, and hides none" {
  expect weeks_back("A. A. A.", [ruled_out(a, 1)]) == []
  expect weeks_back("BC .. A.", [ruled_in(a, 0), ruled_out(a, 1)]) == []
  expect weeks_back("A. .. BC", [ruled_out(a, 1), ruled_in(a, 2)]) == []
  expect weeks_back("A. BC A.", [ruled_in(a, 1)]) == [2]
}

test "a strike, an In and an Out each settle a remark that the records leave open" {
  clues = [
    Clue(Remark { song: a, news: :sits(0, 1) }),
    Clue(Remark { song: a, news: :drops_out(1) }),
  ]
  (rulings, verdicts): (List<Ruling>, List<Verdict>) = each(
    ([], [:open, :open]),
    ([struck(a, 0, 1)], [:broken, :open]),
    ([ruled_in(a, 0), struck(a, 0, 2)], [:kept, :open]),
    ([ruled_in(a, 0), ruled_out(a, 1)], [:open, :kept]),
    ([ruled_in(a, 1)], [:open, :broken]),
  )

  expect board_from("", rulings).verdicts(top_two, clues) == verdicts
}

test "rulings that the records go against change no tick, cross, tail or return" (
  tape: Tape,
  seed: u32,
) {
  set_time_limit(120s)
  puzzle = make_puzzle(tape)
  shape = puzzle.shape()
  var rng = random.new(seed), board = Board(), ruled = Board()
  for week in 0..week_count {
    filled = if rng.below(2) == 0 { shape.positions } else { rng.below(shape.positions) }
    for row, song in rng.sample(List.filled_by(shape.songs, song => song), shape.songs) {
      if row < filled {
        board.place(mark(song, week, row + 1))
        ruled.place(mark(song, week, row + 1))
        ruled.make(ruled_out(song, week))
        ruled.make(struck(song, week, row + 1))
      } else if filled == shape.positions {
        ruled.make(ruled_in(song, week))
      }
    }
  }

  expect ruled.rulings.all(ruling => ruled.clashes_with(shape, ruling))
  expect ruled.verdicts(shape, puzzle.clues) == board.verdicts(shape, puzzle.clues)
  expect moves_on(ruled, shape) == moves_on(board, shape)
  expect ruled.comebacks(shape) == board.comebacks(shape)
}

test "a week with just enough songs placed or In counts as if the rest were Out, and no other does" (
  tape: Tape,
  seed: u32,
) {
  set_time_limit(120s)
  puzzle = make_puzzle(tape)
  shape = puzzle.shape()
  var rng = random.new(seed), board = Board(), outs = List<Ruling>()
  for week in 0..week_count {
    // Each week has one song too few, just enough or one too many. Some are both placed and In.
    count = shape.positions - 1 + rng.below(3)
    for row, song in rng.sample(List.filled_by(shape.songs, song => song), shape.songs) {
      if row < count {
        is_placed = row < shape.positions and rng.below(2) == 0
        if is_placed { board.place(mark(song, week, row + 1)) }
        if not is_placed or rng.below(2) == 0 { board.make(ruled_in(song, week)) }
      } else if count == shape.positions {
        outs.push(ruled_out(song, week))
      }
    }
  }

  var ruled = copy board
  for out in outs { ruled.make(out) }
  expect board.verdicts(shape, puzzle.clues)
    == puzzle.clues.map(clue => clue.verdict(ruled.options(shape)))
  expect moves_on(board, shape) == moves_on(ruled, shape)
  expect board.comebacks(shape) == ruled.comebacks(shape)
}

test "a board shows a chart only when it's full and right" {
  expect board_from("AB AB AB BC CB CD").shows(small_chart())
  expect not board_from("AB AB AB BC CB C.").shows(small_chart())
  expect not board_from("AB AB AB BC CB DC").shows(small_chart())
}

test "a saved board that has a song twice in a week is refused" {
  saved = json.encode(board_from("AB"))
  expect json.try_decode<Board>(saved) == board_from("AB")
  expect json.try_decode<Board>(saved.replace(`"song":1`, `"song":0`)) is none
}

test "the answer ticks every remark, and any slip from it shows a fault" {
  puzzle =
    make_puzzle(Tape { show: each(Show.breakfast, :drivetime, :midnight), number: each(1, 2, 3) })
  shape = puzzle.shape()
  answer = board_from(spelled(puzzle.answer))
  expect answer.verdicts(shape, puzzle.clues).all(verdict => verdict == :kept)
  expect answer.comebacks(shape).is_empty()
  for right in answer.records {
    for song in 0..shape.songs {
      if song == right.song { continue }
      var board = copy answer
      board.place(Mark { cell: right.cell, song })
      if answer.position_of(song, right.cell.week) is some(vacated) {
        board.place(mark(right.song, right.cell.week, vacated))
      }

      expect board.verdicts(shape, puzzle.clues).has(:broken)
        or not board.comebacks(shape).is_empty()
    }
  }
}

test "a full board settles every remark, and either wins or shows a fault" (tape: Tape, seed: u32) {
  set_time_limit(120s)
  puzzle = make_puzzle(tape)
  shape = puzzle.shape()
  var rng = random.new(seed), board = Board.showing(puzzle.answer)
  for _ in 0..12 {
    verdicts = board.verdicts(shape, puzzle.clues)
    has_fault = verdicts.has(:broken) or not board.comebacks(shape).is_empty()
    expect not verdicts.has(:open) and has_fault != board.shows(puzzle.answer)

    week = rng.below(week_count)
    for row, song in rng.sample(List.filled_by(shape.songs, song => song), shape.positions) {
      board.place(mark(song, week, row + 1))
    }
  }
}
