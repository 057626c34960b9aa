// Reads a board with a head count of each week, which serves ticks, crosses, tails and returns. Ins
// can fill a week here, as records do, and a song that a full week leaves out is off the chart.
//
// Clashes and hints don't count heads, and use face_value.stet.
import ./board { Board }
import ./chart {
  Chart, Place, Position, Shape, Song, Week, max_songs, off_chart, one_song_per_position,
  week_count,
}
import ./clues { Clue, Verdict }
import ./face_value { admits, is_all_placed }
import ./options { Options, Spot }
import ./rulings { Ruling }

spec fn is_placed_or_in(board: Board, song: Song, week: Week) -> Bool {
  (any position: Position { board.puts(song, week, position) })
    or board.songs_ruled(week, :ruled_in).has(song)
}

spec fn heads_in(board: Board, week: Week) -> Int {
  range_list(0, max_songs).count(song => is_placed_or_in(board, song, week))
}

// Whether the song is placed that week, or has an In that the records don't go against.
pub fn is_on_chart(board: Board, shape: Shape, song: Song, week: Week) -> Bool {
  claim result
    == (board.position_of(song, week) is not none
      or (is_placed_or_in(board, song, week) and not is_all_placed(board, shape, week)))

  claim every chart: Chart {
    if chart.shape == shape and admits(board, chart) and result { chart.lists(song, week) }
  }

  board.position_of(song, week) is not none
    or (board.rulings.has(Ruling { song, week, kind: :ruled_in })
      and not is_all_placed(board, shape, week))
}

// Whether every square has a record, or the songs that are placed or In exactly equal the
// positions. With too many, there's no telling which In is wrong.
fn is_full(board: Board, shape: Shape, week: Week) -> Bool {
  claim result == (is_all_placed(board, shape, week) or heads_in(board, week) == shape.positions)

  // However the board is finished, a full week has no room for another song.
  claim every chart: Chart, song: Song {
    if chart.shape == shape and admits(board, chart) and result and chart.lists(song, week) {
      is_on_chart(board, shape, song, week)
    }
  }

  prove every chart: Chart, song: Song {
    if chart.shape == shape
        and admits(board, chart)
        and chart.lists(song, week)
        and not is_placed_or_in(board, song, week) {
      heads_in(board, week) < shape.positions
    }
  } by {
    leaves_room(board, chart, song, week)
  }

  if is_all_placed(board, shape, week) { return true }
  var heads = 0
  for song in 0..max_songs {
    if is_on_chart(board, shape, song, week) { heads += 1 }
  }

  heads == shape.positions
}

// If a song is on the chart, the others that are placed or In are too few to fill its week.
proof fn leaves_room(board: Board, chart: Chart, song: Song, week: Week) {
  require admits(board, chart)
    and chart.lists(song, week)
    and not is_placed_or_in(board, song, week)

  claim heads_in(board, week) < chart.shape.positions

  songs = range_list(0, max_songs)
  top = chart.shape.positions
  prove not is_all_placed(board, chart.shape, week)
  prove every other in songs {
    if is_placed_or_in(board, other, week) { chart.place(other, week) <= top }
  }

  // Those songs and this one are all on the chart, which has no more songs than positions.
  count_differs_at(
    songs,
    song,
    other => other == song or is_placed_or_in(board, other, week),
    other => is_placed_or_in(board, other, week),
  )
  one_song_per_position(chart, week, top)
}

// The song's position if it's placed, or off the chart if it's Out or the week is full without it.
pub fn place_of(board: Board, shape: Shape, song: Song, week: Week) -> Place? {
  claim every position: Position { (result == position) == board.puts(song, week, position) }
  claim (result == off_chart)
    == (board.position_of(song, week) is none
      and (is_all_placed(board, shape, week)
        or board.rulings.has(Ruling { song, week, kind: :ruled_out })
        or (not is_placed_or_in(board, song, week) and heads_in(board, week) == shape.positions)))

  claim every chart: Chart {
    if chart.shape == shape and admits(board, chart) and result is some(place) {
      chart.place(song, week) == place
    }
  }

  if board.position_of(song, week) is some(position) { return position }
  if board.rulings.has(Ruling { song, week, kind: :ruled_out }) { return off_chart }
  if is_on_chart(board, shape, song, week) { return none }
  if is_full(board, shape, week) { off_chart } else { none }
}

// What's possible at face value, less the songs that a full week has no room for.
fn options_on(board: Board, shape: Shape) -> Options {
  claim every chart: Chart {
    if chart.shape == shape and admits(board, chart) { result.admits(chart) }
  }

  var options = face_value.options_on(board, shape)
  for week in 0..week_count {
    if not is_full(board, shape, week) { continue }
    for song in 0..shape.songs {
      if not is_on_chart(board, shape, song, week) {
        options.settle(Spot { song, week }, off_chart)
      }
    }
  }

  options
}

// How each remark stands. Any verdict but open holds however the board is finished, even if a song
// returns, since reasoning from that rule is left to the player.
pub fn verdicts_on(board: Board, shape: Shape, clues: [Clue]) -> List<Verdict> {
  claim result.size == clues.size
  claim every chart: Chart {
    every index, clue in clues {
      if chart.shape == shape and admits(board, chart) and result[index] != :open {
        clue.remark.is_true_of(chart) == (result[index] == :kept)
      }
    }
  }

  options = options_on(board, shape)
  clues.map(clue => clue.verdict(options))
}
