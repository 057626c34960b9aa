// Reads a board at face value, which serves clashes and hints. Each record and ruling is taken by
// itself, and a week's Ins are never counted, so only records can use up a week's positions.
//
// Ticks, tails and returns use the other reading, in head_count.stet, which builds on this one.
import ./board { Board, Cell, cells_of }
import ./chart { Chart, Place, Position, Shape, Song, Week, off_chart }
import ./options { Options, Spot }
import ./rulings { Ruling }

// Whether each of the week's squares has a record.
pub fn is_all_placed(board: Board, shape: Shape, week: Week) -> Bool {
  claim result
    == every cell in cells_of(shape) { cell.week != week or board.song_at(cell) is not none }

  every position in 1..=shape.positions { board.song_at(Cell { week, position }) is not none }
}

// By the records alone, a song is off the chart only once other songs have all the week's squares.
fn place_by_records(board: Board, shape: Shape, song: Song, week: Week) -> Place? {
  claim every position: Position { (result == position) == board.puts(song, week, position) }
  claim (result == off_chart)
    == (is_all_placed(board, shape, week) and board.position_of(song, week) is none)
  claim every chart: Chart {
    if chart.shape == shape and board.agrees_with(chart) and result is some(place) {
      chart.place(song, week) == place
    }
  }

  if board.position_of(song, week) is some(position) { return position }
  if is_all_placed(board, shape, week) { off_chart } else { none }
}

// Whether the records go against this ruling, which then counts for nothing.
pub fn is_clash(board: Board, shape: Shape, ruling: Ruling) -> Bool {
  claim result == match ruling.kind {
    :struck(position) => board.puts(ruling.song, ruling.week, position)
    :ruled_in => is_all_placed(board, shape, ruling.week)
      and board.position_of(ruling.song, ruling.week) is none
    :ruled_out => board.position_of(ruling.song, ruling.week) is not none
  }

  // It never blames a ruling that could be right along with the records.
  claim every chart: Chart {
    if chart.shape == shape and board.agrees_with(chart) and ruling.is_right(chart) { not result }
  }

  place_by_records(board, shape, ruling.song, ruling.week) is some(place)
    and not ruling.kind.allows(place)
}

// Whether the board could be finished as this chart, which then fits the records, and the rulings
// that they don't go against. Both readings are proved right on every such chart.
pub spec fn admits(board: Board, chart: Chart) -> Bool {
  board.agrees_with(chart) and every ruling in board.rulings {
    is_clash(board, chart.shape, ruling) or ruling.is_right(chart)
  }
}

// What the records and rulings leave possible at a glance, with no reasoning from the remarks.
pub fn options_on(board: Board, shape: Shape) -> Options {
  claim every chart: Chart {
    if chart.shape == shape and admits(board, chart) { result.admits(chart) }
  }

  var options = Options(shape)
  for record in board.records {
    options.award(Spot { song: record.song, week: record.cell.week }, record.cell.position)
  }

  for ruling in board.rulings {
    if not is_clash(board, shape, ruling) { ruling.narrow(edit options) }
  }

  options
}
