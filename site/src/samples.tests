// Charts that are written out by hand, for other tests to share.
import ./board { Board, Cell, Mark }
import ./chart { Chart, Position, Runs, Shape, Song, Week, max_songs, off_chart, week_count }
import ./clues { Clue }
import ./remarks { Remark }
import ./rulings { Ruling }

pub const a: Song = 0
pub const b: Song = 1
pub const c: Song = 2
pub const d: Song = 3
pub const e: Song = 4
pub const f: Song = 5
pub const g: Song = 6

// Each word is a week, and has a letter for each song, from number one down.
pub fn runs_from(weeks: Str) -> Runs {
  var runs: Runs = [[off_chart; week_count]; max_songs]
  for week, word in weeks.words().list() {
    for row, letter in word.bytes { runs[letter - 'A'][week] = row + 1 }
  }

  runs
}

pub fn chart_from(weeks: Str, positions: Int, songs: Int) -> Chart? {
  Chart.of(Shape { positions, songs }, runs_from(weeks))
}

//   Week  1 2 3 4 5 6
//   No. 1 A C C F F E
//   No. 2 B B B G E F
//   No. 3 C A E C G C
//   No. 4 D E A E C G
pub fn summer() -> Chart {
  chart_from("ABCD CBAE CBEA FGCE FEGC EFCG", 4, 7) else panic("the sample breaks a rule")
}

//   Week  1 2 3 4 5 6
//   No. 1 A A A B C C
//   No. 2 B B B C B D
pub fn small_chart() -> Chart {
  chart_from("AB AB AB BC CB CD", 2, 4) else panic("the sample breaks a rule")
}

// These lead to the small chart, and none of them can be spared.
pub fn small_clues() -> List<Clue> {
  [
    Clue(Remark { song: b, news: :stays(2, 2, 0) }),
    Clue(Remark { song: c, news: :enters_at(3, 2) }),
    Clue(Remark { song: b, news: :swaps(4, c) }),
    Clue(Remark { song: c, news: :moves(5, 0) }),
    Clue(Remark { song: d, news: :peaks(2) }),
  ]
}

// The opposite of chart_from.
pub fn spelled(chart: Chart) -> Text {
  var text = ""
  for week in 0..week_count {
    for position in 1..=chart.shape.positions { text.push(u8('A' + chart.song_at(week, position))) }
    text.push(' ')
  }

  text.trim()
}

// These make the program's own values, so a week is a Week, which counts from 0.
pub fn mark(song: Song, week: Week, position: Position) -> Mark {
  Mark { cell: Cell { week, position }, song }
}

pub fn struck(song: Song, week: Week, position: Position) -> Ruling {
  mark(song, week, position).strike()
}

pub fn ruled_in(song: Song, week: Week) -> Ruling { Ruling { song, week, kind: :ruled_in } }

pub fn ruled_out(song: Song, week: Week) -> Ruling { Ruling { song, week, kind: :ruled_out } }

// It's spelled as a chart is, with a dot for an empty cell.
pub fn board_from(weeks: Str, rulings: [Ruling] = []) -> Board {
  var board = Board()
  for ruling in rulings { board.make(ruling) }
  for week, word in weeks.words().list() {
    for row, letter in word.bytes {
      if letter != '.' { board.place(mark(letter - 'A', week, row + 1)) }
    }
  }

  board
}
