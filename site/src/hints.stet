// Finds what a stuck player should look at next. It reads the board at face value, so a hint
// doesn't count a week's Ins.
import ./board { Board, Cell, Mark, cells_of }
import ./chart { Chart, Shape, Song, max_songs, off_chart, week_count }
import ./clues { Clue }
import ./face_value
import ./options { Options, Spot }
import ./puzzle { Puzzle }
import ./remarks { Remark }
import ./rulings { Ruling }
import ./solver { owner_of, use_clue, use_no_return }

// What a step rests on, besides the player's records and rulings, and one song per position.
pub type Basis = board_alone | no_return | remark(clue: Clue)

pub type Hint =
  | mistake(record: Mark)
  | wrong_ruling(ruling: Ruling)
  | square(record: Mark, basis: Basis)
  | rulings(song: Song, rulings: List<Ruling>, basis: Basis)

// The square that the hint points to.
pub fn Hint.cell(self) -> Cell? {
  match self {
    :mistake(record) | :square(record, _) => record.cell
    :wrong_ruling(ruling) => if ruling.kind is :struck(position) {
      Cell { week: ruling.week, position }
    } else {
      none
    }
    :rulings(_, _, _) => none
  }
}

pub fn Hint.cited(self) -> Remark? {
  match self {
    :square(_, :remark(clue)) | :rulings(_, _, :remark(clue)) => clue.remark
    else => none
  }
}

// Takes off what the hint blames, or puts on what it reveals.
pub fn Hint.apply_to(self, edit board: Board) {
  // No ruling moves a record.
  claim if self is :rulings(_, _, _) | :wrong_ruling(_) { board.records == (old board).records }

  match self {
    :mistake(record) => board.erase(record.cell)
    :wrong_ruling(ruling) => board.withdraw(ruling)
    :square(record, _) => board.place(record)
    :rulings(_, rulings, _) => for ruling in rulings { board.make(ruling) }
  }
}

// Returns none if the board is finished.
pub fn find_hint(puzzle: Puzzle, board: Board) -> Hint? {
  // It reports a mistake whenever there is one, and never blames a record that's right.
  claim (result is some(:mistake(_))) == not board.agrees_with(puzzle.answer)
  claim if result is some(:mistake(record)) {
    board.records.has(record) and not record.is_right(puzzle.answer)
  }

  // A wrong ruling comes next, and likewise.
  claim (result is some(:wrong_ruling(_)))
    == (board.agrees_with(puzzle.answer)
      and any ruling in board.rulings { not ruling.is_right(puzzle.answer) })
  claim if result is some(:wrong_ruling(ruling)) {
    board.rulings.has(ruling) and not ruling.is_right(puzzle.answer)
  }

  claim if result is some(:square(record, basis)) {
    record.is_right(puzzle.answer) and follows(record, board, puzzle.shape(), basis)
  }

  // A step's square is an empty one of this chart, and it cites only a remark that's on the tape.
  claim if result is some(:square(record, basis)) {
    record.cell.position <= puzzle.shape().positions
      and board.song_at(record.cell) is none
      and basis.is_on(puzzle)
  }

  // Revealing it never pushes one of the player's records off the board.
  claim if result is some(:square(record, _)) { board.has_room_for(record) }

  claim if result is some(:rulings(song, rulings, basis)) {
    basis.is_on(puzzle) and every ruling in rulings {
      ruling.song == song and ruling.is_right(puzzle.answer) and every chart: Chart {
        if basis.allows(chart, board, puzzle.shape()) { ruling.is_right(chart) }
      }
    }
  }

  // Rulings cite a remark or the rule, since those that the board alone gives are plain already.
  claim result is not some(:rulings(_, _, :board_alone))

  if board.records.first_where(record => not record.is_right(puzzle.answer)) is some(wrong) {
    return Hint.mistake(wrong)
  }

  if board.rulings.first_where(ruling => not ruling.is_right(puzzle.answer)) is some(wrong) {
    return Hint.wrong_ruling(wrong)
  }

  bases = bases_on(puzzle)
  for basis in bases {
    if next_record(board, puzzle.shape(), basis) is some(record) {
      return Hint.square(record, basis)
    }
  }

  (song, basis) = try most_telling(board, puzzle.shape(), bases)
  Hint.rulings(song, next_rulings(board, puzzle.shape(), basis, song), basis)
}

spec fn Basis.is_on(self, puzzle: Puzzle) -> Bool {
  if self is :remark(clue) { puzzle.clues.has(clue) }
}

// Whether a player who knows just this and their own board has to think this chart possible.
spec fn Basis.allows(self, chart: Chart, board: Board, shape: Shape) -> Bool {
  chart.shape == shape and face_value.admits(board, chart) and match self {
    :board_alone => true
    :no_return => chart.has_no_return()
    :remark(clue) => clue.remark.is_true_of(chart)
  }
}

spec fn follows(record: Mark, board: Board, shape: Shape, basis: Basis) -> Bool {
  every chart: Chart {
    if basis.allows(chart, board, shape) { record.is_right(chart) }
  }
}

// All that a step could rest on, with the remarks last.
fn bases_on(puzzle: Puzzle) -> List<Basis> {
  claim every basis in result { basis.is_on(puzzle) }

  var bases: List<Basis> = [:board_alone, :no_return]
  for clue in puzzle.clues { bases.push(:remark(clue)) }
  bases
}

// What's left possible by the board and this basis.
fn Basis.options(self, board: Board, shape: Shape) -> Options {
  claim every chart: Chart {
    if @allows(chart, board, shape) { result.admits(chart) }
  }

  var options = face_value.options_on(board, shape)
  loop {
    before = options
    if self is :no_return { use_no_return(edit options, shape) }
    if self is :remark(clue) { use_clue(edit options, clue) }
    if options == before { return options }
  }
}

// The first empty cell that this basis settles.
fn next_record(board: Board, shape: Shape, basis: Basis) -> Mark? {
  claim if result is some(record) { follows(record, board, shape, basis) }
  claim if result is some(record) {
    record.cell.position <= shape.positions and board.song_at(record.cell) is none
  }

  options = basis.options(board, shape)
  for cell in cells_of(shape) {
    if board.song_at(cell) is none and owner_of(options, cell.week, cell.position) is some(song) {
      return Mark { cell, song }
    }
  }

  none
}

// The song and the basis that cross out the most places, which keeps the hints few.
fn most_telling(board: Board, shape: Shape, bases: [Basis]) -> (Song, Basis)? {
  claim if result is some((_, basis)) { bases.has(basis) and basis != :board_alone }

  plain = face_value.options_on(board, shape)
  var best: (Song, Basis)? = none, most = 0
  for basis in bases {
    if basis == :board_alone { continue }
    options = basis.options(board, shape)
    for song in 0..shape.songs {
      crossed_out = places_left(plain, song) - places_left(options, song)
      if crossed_out > most { (best, most) = ((song, basis), crossed_out) }
    }
  }

  best
}

fn places_left(options: Options, song: Song) -> Int {
  var count = 0
  for week in 0..week_count {
    for place in 1..=off_chart {
      if options.allows(Spot { song, week }, place) { count += 1 }
    }
  }

  count
}

// What this basis adds to all that the board makes plain about a song.
fn next_rulings(board: Board, shape: Shape, basis: Basis, song: Song) -> List<Ruling> {
  claim every ruling in result {
    ruling.song == song and every chart: Chart {
      if basis.allows(chart, board, shape) { ruling.is_right(chart) }
    }
  }

  (plain, options) = (face_value.options_on(board, shape), basis.options(board, shape))
  var rulings = List<Ruling>()
  for week in 0..week_count {
    spot = Spot { song, week }

    // An Out says all that its strikes would.
    if options.settled(spot) == off_chart {
      if plain.settled(spot) != off_chart { rulings.push(Ruling { song, week, kind: :ruled_out }) }
      continue
    }

    for place in 1..=off_chart {
      if not plain.allows(spot, place) or options.allows(spot, place) { continue }
      rulings.push(Ruling {
        song,
        week,
        kind: if place == off_chart { :ruled_in } else { :struck(place) },
      })
    }
  }

  rulings
}

// Whether the board leaves no other song for the record's square.
pub fn is_last_song(board: Board, shape: Shape, record: Mark) -> Bool {
  options = face_value.options_on(board, shape)
  every song in 0..max_songs {
    song == record.song
      or not options.allows(Spot { song, week: record.cell.week }, record.cell.position)
  }
}
