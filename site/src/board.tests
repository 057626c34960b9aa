import random
import ./maker { make_puzzle }
import ./samples { a, b, c, board_from, mark, ruled_in, ruled_out, small_chart, spelled, strike }
import ./tapes { Show, Tape }

const top_two = Shape { positions: 2, songs: 4 }
const first_cell = Cell { week: 0, position: 1 }

test "a record moves within its week, and pushes out the one that was there" {
  var board = board_from("AB AB")
  board.place(mark(a, 0, 2))
  expect board.song_at(first_cell) is none and board.position_of(b, 0) is none
  expect board.position_of(a, 0) == 2 and board.position_of(a, 1) == 1
}

test "notes hide while a record makes them pointless, and then come back" {
  var board = Board()
  for song in [c, a, b, c] { board.toggle_note(mark(song, 0, 1)) }
  expect board.notes_at(first_cell) == [a, b]
  board.place(mark(a, 0, 2))
  expect board.notes_at(first_cell) == [b]
  board.place(mark(a, 0, 1))
  expect board.notes_at(first_cell) == []
  board.erase(first_cell)
  expect board.notes_at(first_cell) == [a, b]
  board.erase(first_cell)
  expect board.is_empty()
}

test "In and Out replace each other, and nothing else" {
  others: List<Ruling> = [strike(a, 0, 1), ruled_in(a, 1), ruled_in(b, 0)]
  var board = board_from("", others)
  for ruling in [ruled_in(a, 0), ruled_out(a, 0), ruled_out(a, 0), ruled_in(a, 0)] {
    board.make(ruling)
    expect board.rulings == others + [ruling]
  }
}

test "erasing takes a square's record, and then its notes and strikes" {
  others: List<Ruling> = [strike(b, 0, 2), strike(b, 1, 1), ruled_out(c, 0)]
  var board = board_from("A.", others + [strike(b, 0, 1)])
  board.toggle_note(mark(a, 0, 1))
  board.erase(first_cell)
  expect board.rulings.size == 4 and board.notes_at(first_cell) == [a]
  board.erase(first_cell)
  expect board == board_from("", others) and not board.is_empty()
}

test "a note hides while a strike or an Out excludes it" {
  var board = board_from("", [ruled_in(b, 0), strike(b, 0, 2), ruled_out(b, 1)])
  for song in [a, b] { board.toggle_note(mark(song, 0, 1)) }
  ruling = each(strike(a, 0, 1), ruled_out(a, 0))
  board.make(ruling)
  expect board.notes_at(first_cell) == [b]
  board.withdraw(ruling)
  expect board.notes_at(first_cell) == [a, b]
}

test "a gap is a comeback only once there's no room in it" {
  expect not board_from("AB .B AB").is_comeback(top_two, mark(a, 2, 1))
  expect board_from("AB CB AB").is_comeback(top_two, mark(a, 2, 1))
  expect board_from("A. .. CB .. A.").is_comeback(top_two, mark(a, 4, 1))
  expect not board_from("AB CB AB").is_comeback(top_two, mark(c, 1, 1))
}

test "a board shows a chart only when it's full and right" {
  expect board_from("AB AB AB BC CB CD").shows(small_chart())
  expect not board_from("AB AB AB BC CB C.").shows(small_chart())
  expect not board_from("AB AB AB BC CB DC").shows(small_chart())
}

test "a saved board that has a song twice in a week is refused" {
  saved = json.encode(board_from("AB"))
  expect json.try_decode<Board>(saved) == board_from("AB")
  expect json.try_decode<Board>(saved.replace(`"song":1`, `"song":0`)) is none
}

test "the answer ticks every remark, and any slip from it shows a fault" {
  puzzle =
    make_puzzle(Tape { show: each(Show.breakfast, :drivetime, :midnight), number: each(1, 2, 3) })
  shape = puzzle.shape()
  answer = board_from(spelled(puzzle.answer))
  expect answer.verdicts(shape, puzzle.clues).all(verdict => verdict == :kept)
  expect not answer.records.any(record => answer.is_comeback(shape, record))
  for right in answer.records {
    for song in 0..shape.songs {
      if song == right.song { continue }
      var board = copy answer
      board.place(Mark { cell: right.cell, song })
      if answer.position_of(song, right.cell.week) is some(vacated) {
        board.place(mark(right.song, right.cell.week, vacated))
      }

      expect board.verdicts(shape, puzzle.clues).has(:broken)
        or board.records.any(record => board.is_comeback(shape, record))
    }
  }
}

test "a full board settles every remark, and either wins or shows a fault" (tape: Tape, seed: u32) {
  set_time_limit(120s)
  puzzle = make_puzzle(tape)
  shape = puzzle.shape()
  var rng = random.new(seed), board = Board.showing(puzzle.answer)
  for _ in 0..12 {
    verdicts = board.verdicts(shape, puzzle.clues)
    has_fault =
      verdicts.has(:broken) or board.records.any(record => board.is_comeback(shape, record))
    expect not verdicts.has(:open) and has_fault != board.shows(puzzle.answer)

    week = rng.below(week_count)
    for row, song in rng.sample(List.filled_by(shape.songs, song => song), shape.positions) {
      board.place(mark(song, week, row + 1))
    }
  }
}
