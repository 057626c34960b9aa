// A fair puzzle: the host's remarks, and the one chart that they describe.
import ./board { Board }
import ./chart { Chart, Shape, Song, Week, max_songs, week_count }
import ./clues { Clue }
import ./options { Options, Spot }
import ./solver { deduce, fits }

pub type Puzzle { pub readonly answer: Chart, pub readonly clues: List<Clue> }
  // A song that drops out never returns.
  claim @answer.has_no_return()
  // All that the host says is true.
  claim every clue in @clues { clue.remark.is_true_of(@answer) }
  // No other chart makes it all true.
  claim is_only_fit(@answer, @clues)

spec fn is_only_fit(answer: Chart, clues: [Clue]) -> Bool {
  every chart: Chart {
    if fits(chart, answer.shape, clues) { are_same(chart, answer) }
  }
}

pub spec fn are_same(chart: Chart, other: Chart) -> Bool {
  every song: Song, week: Week { chart.place(song, week) == other.place(song, week) }
}

// Returns none unless the clues are true, and lead to the answer with no guessing.
pub fn Puzzle.of(answer: Chart, clues: [Clue]) -> Puzzle? {
  proved require answer.has_no_return()

  claim if result is some(puzzle) { puzzle.answer == answer and puzzle.clues == clues }

  if not clues.all(clue => clue.remark.is_true_of(answer)) { return none }
  if not lead_to(answer, clues) { return none }
  Puzzle { answer, clues }
}

pub fn Puzzle.shape(self) -> Shape { @answer.shape }

// A player whose chart keeps the rules and fits every remark is never told that it's wrong.
pub proof fn a_chart_that_fits_wins(puzzle: Puzzle, board: Board, chart: Chart) {
  require board.shows(chart) and fits(chart, puzzle.shape(), puzzle.clues)

  claim board.shows(puzzle.answer)
}

pub fn lead_to(answer: Chart, clues: [Clue]) -> Bool {
  claim if result { is_only_fit(answer, clues) }

  var options = Options(answer.shape)
  deduce(edit options, answer.shape, clues)
  leave_only(options, answer)
}

pub fn leave_only(options: Options, answer: Chart) -> Bool {
  claim every chart: Chart {
    if result and options.admits(chart) { are_same(chart, answer) }
  }

  every song in 0..max_songs {
    every week in 0..week_count { is_known(options, answer, song, week) }
  }
}

fn is_known(options: Options, answer: Chart, song: Song, week: Week) -> Bool {
  claim every chart: Chart {
    if result and options.admits(chart) { chart.place(song, week) == answer.place(song, week) }
  }

  options.settled(Spot { song, week }) == answer.place(song, week)
}
