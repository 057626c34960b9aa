// The lines that join a song's settled positions. They're drawn on a grid of 100 by 100 cells.
import ./board { Board }
import ./chart { LaterWeek, Place, Shape, Song, off_chart, week_count }

pub const cell_size = 100

// A song's move into a week, from the week before.
pub data Move { song: Song, week: LaterWeek, from: Place, to: Place }

pub fn moves_on(board: Board, shape: Shape) -> List<Move> {
  var moves = List<Move>()
  for song in 0..shape.songs {
    for week in 1..week_count {
      from = board.known_place(shape, song, week - 1) else continue
      to = board.known_place(shape, song, week) else continue
      if min(from, to) < off_chart { moves.push(Move { song, week, from, to }) }
    }
  }

  moves
}

// Whether the song is entering or dropping out.
pub fn Move.is_tail(self) -> Bool { max(@from, @to) == off_chart }

// An SVG path. A tail runs to the bottom edge, and stays between the two weeks' records.
pub fn Move.path(self, shape: Shape) -> Text {
  middle = @week * cell_size
  (left, right) = (middle - cell_size / 2, middle + cell_size / 2)
  (start, end) = (height_of(@from), height_of(@to))
  bottom = shape.positions * cell_size
  if @from == off_chart {
    return "M{middle + 8} {bottom}C{middle + 8} {end} {middle} {end} {right} {end}"
  }

  if @to == off_chart {
    return "M{left} {start}C{middle} {start} {middle - 8} {start} {middle - 8} {bottom}"
  }

  "M{left} {start}C{middle} {start} {middle} {end} {right} {end}"
}

fn height_of(place: Place) -> Int { place * cell_size - cell_size / 2 }
