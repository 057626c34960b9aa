// The lines that join a song's settled positions. They're drawn on a grid of 100 by 100 cells.
import ./board { Board }
import ./chart { Chart, LaterWeek, Place, Position, Shape, Song, off_chart, week_count }
import ./face_value { admits }
import ./head_count

pub const cell_size = 100

// A song's move into a week, from the week before.
pub data Move { song: Song, week: LaterWeek, from: Place, to: Place }

pub fn moves_on(board: Board, shape: Shape) -> List<Move> {
  // A line joins two squares just when the song has a record in each, and a record has a tail
  // toward a week where its song is Out, or that's full without it.
  claim every song in 0..shape.songs { are_joined(board, shape, song, week_count, result) }

  claim every move in result {
    (move.from == off_chart or board.puts(move.song, move.week - 1, move.from))
      and (move.to == off_chart or board.puts(move.song, move.week, move.to))
  }

  // Even a tail is right, however the board is finished.
  claim every chart: Chart {
    every move in result {
      if chart.shape == shape and admits(board, chart) {
        move.from == chart.place(move.song, move.week - 1)
          and move.to == chart.place(move.song, move.week)
      }
    }
  }

  var moves = List<Move>()
  for song in 0..shape.songs {
    for week in 1..week_count {
      invariant every done in 0..song { are_joined(board, shape, done, week_count, moves) }

      from = head_count.place_of(board, shape, song, week - 1) else continue
      to = head_count.place_of(board, shape, song, week) else continue
      if min(from, to) < off_chart { moves.push(Move { song, week, from, to }) }
    }
  }

  moves
}

// Whether the moves join each of the song's places to the next week's, in the first so many weeks.
spec fn are_joined(board: Board, shape: Shape, song: Song, weeks: Int, moves: [Move]) -> Bool {
  every week: LaterWeek, from: Place, to: Place {
    if week < weeks
        and (from != off_chart or to != off_chart)
        and head_count.place_of(board, shape, song, week - 1) == from
        and head_count.place_of(board, shape, song, week) == to {
      moves.has(Move { song, week, from, to })
    }
  }
}

// Whether the song is entering or dropping out.
pub fn Move.is_tail(self) -> Bool { max(@from, @to) == off_chart }

pub fn Move.places_gained(self) -> Int { @from - @to }

// An SVG path. A tail runs to the bottom edge, and stays between the two weeks' records.
pub fn Move.path(self, shape: Shape) -> Text {
  middle = @week * cell_size
  (left, right) = (middle - cell_size / 2, middle + cell_size / 2)
  (start, end) = (height_of(@from), height_of(@to))
  bottom = shape.positions * cell_size
  if @from == off_chart {
    return "M{middle + 8} {bottom}C{middle + 8} {end} {middle} {end} {right} {end}"
  }

  if @to == off_chart {
    return "M{left} {start}C{middle} {start} {middle - 8} {start} {middle - 8} {bottom}"
  }

  "M{left} {start}C{middle} {start} {middle} {end} {right} {end}"
}

fn height_of(place: Place) -> Int { place * cell_size - cell_size / 2 }
