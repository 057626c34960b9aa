// Makes every tape, and plays each to its end by hints alone: stet run slow/every_tape.stet
import /site/src/board { Board }
import /site/src/hints { find_hint }
import /site/src/maker { make_puzzle }
import /site/src/puzzle { Puzzle }
import /site/src/tapes { Show, Tape, tapes_per_show }

fn hints_finish(puzzle: Puzzle) -> Bool {
  var board = Board()
  while find_hint(puzzle, board) is some(:step(record, _)) { board.place(record) }
  board.shows(puzzle.answer)
}

fn main() -> u8 {
  for show in Show.all {
    var sizes = List<Int>()
    for number in 1..=tapes_per_show {
      puzzle = make_puzzle(Tape { show, number })
      if not hints_finish(puzzle) {
        Log.line("The hints don't finish {show.title} tape {number}.")
        return 1
      }

      sizes.push(puzzle.clues.size)
    }

    sizes.sort()
    Console.print("{show.title}: {sizes[0]} to {sizes[sizes.size - 1]} remarks")
  }

  0
}
