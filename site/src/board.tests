import ./samples { a, b, c, board_from, mark, ruled_in, ruled_out, small_chart, struck }

const first_cell = Cell { week: 0, position: 1 }

test "a record moves within its week, and pushes out the one that was there" {
  var board = board_from("AB AB")
  board.place(mark(a, 0, 2))
  expect board.song_at(first_cell) is none and board.position_of(b, 0) is none
  expect board.position_of(a, 0) == 2 and board.position_of(a, 1) == 1
}

test "notes hide while a record makes them pointless, and then come back" {
  var board = Board()
  for song in [c, a, b, c] { board.toggle_note(mark(song, 0, 1)) }
  expect board.notes_at(first_cell) == [a, b]
  board.place(mark(a, 0, 2))
  expect board.notes_at(first_cell) == [b]
  board.place(mark(a, 0, 1))
  expect board.notes_at(first_cell) == []
  board.erase(first_cell)
  expect board.notes_at(first_cell) == [a, b]
  board.erase(first_cell)
  expect board.is_empty()
}

test "In and Out replace each other, and nothing else" {
  others: List<Ruling> = [struck(a, 0, 1), ruled_in(a, 1), ruled_in(b, 0)]
  var board = board_from("", others)
  for ruling in [ruled_in(a, 0), ruled_out(a, 0), ruled_out(a, 0), ruled_in(a, 0)] {
    board.make(ruling)
    expect board.rulings == others + [ruling]
  }
}

test "erasing takes a square's record, and then its notes and strikes" {
  others: List<Ruling> = [struck(b, 0, 2), struck(b, 1, 1), ruled_out(c, 0)]
  var board = board_from("A.", others + [struck(b, 0, 1)])
  board.toggle_note(mark(a, 0, 1))
  board.erase(first_cell)
  expect board.rulings.size == 4 and board.notes_at(first_cell) == [a]
  board.erase(first_cell)
  expect board == board_from("", others) and not board.is_empty()
}

test "a note hides while a strike or an Out excludes it" {
  var board = board_from("", [ruled_in(b, 0), struck(b, 0, 2), ruled_out(b, 1)])
  for song in [a, b] { board.toggle_note(mark(song, 0, 1)) }
  ruling = each(struck(a, 0, 1), ruled_out(a, 0))
  board.make(ruling)
  expect board.notes_at(first_cell) == [b]
  board.withdraw(ruling)
  expect board.notes_at(first_cell) == [a, b]
}

test "a board shows a chart only when it's full and right" {
  expect board_from("AB AB AB BC CB CD").shows(small_chart())
  expect not board_from("AB AB AB BC CB C.").shows(small_chart())
  expect not board_from("AB AB AB BC CB DC").shows(small_chart())
}

test "a saved board that has a song twice in a week is refused" {
  saved = json.encode(board_from("AB"))
  expect json.try_decode<Board>(saved) == board_from("AB")
  expect json.try_decode<Board>(saved.replace(`"song":1`, `"song":0`)) is none
}
