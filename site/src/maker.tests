import ./samples { spelled }

test "a tape has every headline and an opener, and is short enough to read" {
  tape = Tape {
    show: each(Show.breakfast, :drivetime, :midnight),
    number: each(1, 2, 3, 5, 500, 999),
  }

  puzzle = make_puzzle(tape)
  topics = puzzle.clues.map(clue => topic_of(clue.remark.news))
  expect puzzle.shape() == tape.show.shape()
  expect headlines.all(topic => topics.has(topic))
  expect puzzle.clues.any(clue => clue.remark.week() == 0)
  expect topics.size <= 5 * tape.show.positions
}

// Saved games and shared links have only a tape's number, so a change here would spoil them.
test "a tape always makes the same puzzle" {
  puzzles = Show.all.map(show => make_puzzle(Tape { show }))
  expect puzzles.map(puzzle => puzzle.clues.size) == [14, 18, 25]
  expect puzzles.map(puzzle => spelled(puzzle.answer)) == [
    "DBFE BEDF BEDA BDEC BEDC BDEC",
    "ECFBH EFCBH EFHBC HFECD HCFEA CFHGA",
    "IAGCBE IGADBC IGADBF GIABDF IGBHFA IBFHGJ",
  ]
}
