// The climbs that the host salutes at the end of a tape.
import ./board { Board }
import ./chart { Chart, off_chart, week_count }
import ./lines { Move }

// The song made this move, upward, and was on the chart in both weeks.
spec fn is_climb_on(chart: Chart, move: Move) -> Bool {
  move.from == chart.place(move.song, move.week - 1)
    and move.to == chart.place(move.song, move.week)
    and chart.lists(move.song, move.week - 1)
    and move.to < move.from
}

spec fn is_unbeaten(chart: Chart, climb: Move) -> Bool {
  every other: Move {
    if is_climb_on(chart, other) { other.from - other.to <= climb.from - climb.to }
  }
}

fn climbs_on(chart: Chart) -> List<Move> {
  claim every move: Move { result.has(move) == is_climb_on(chart, move) }
  claim result.all_distinct(climb => (climb.song, climb.week))

  var climbs = List<Move>()
  for song in 0..chart.shape.songs {
    for week in 1..week_count {
      invariant every move: Move {
        climbs.has(move)
          == (is_climb_on(chart, move)
            and (move.song < song or (move.song == song and move.week < week)))
      }

      (from, to) = (chart.place(song, week - 1), chart.place(song, week))
      if to < from < off_chart { climbs.push(Move { song, week, from, to }) }
    }
  }

  climbs
}

// The summer's biggest climb, or all of those that tie. There's none until the chart is restored.
pub fn climbs_to_salute(board: Board, answer: Chart) -> List<Move> {
  claim every move: Move {
    result.has(move)
      == (board.shows(answer) and is_climb_on(answer, move) and is_unbeaten(answer, move))
  }

  // The player's own records show each of them, and none is a new entry.
  claim every climb in result {
    board.puts(climb.song, climb.week - 1, climb.from)
      and board.puts(climb.song, climb.week, climb.to)
  }

  // None is listed twice, which would make a tie of a clear winner.
  claim result.all_distinct(climb => (climb.song, climb.week))

  if not board.shows(answer) { return [] }
  climbs = climbs_on(answer)
  climbs.filter(climb => climbs.all(other => other.places_gained() <= climb.places_gained()))
}
