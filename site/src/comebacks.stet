// Finds the songs that return after dropping out, which the player's own chart may have by mistake.
import ./board { Board }
import ./chart { Chart, Shape, Song, Week, max_songs, off_chart, week_count }
import ./face_value { admits }
import ./head_count { is_on_chart, place_of }
import ./options { Spot }

// Whether a record or an In brings this song back after it has dropped out.
pub fn is_comeback(board: Board, shape: Shape, song: Song, week: Week) -> Bool {
  // It never blames a board that could still be finished within the rules.
  claim every chart: Chart {
    if chart.shape == shape and chart.has_no_return() and admits(board, chart) { not result }
  }

  // It catches just the songs that are on both sides of a week that they're known to have missed.
  claim result == any earlier: Week, gap: Week {
    earlier < gap < week
      and is_on_chart(board, shape, song, earlier)
      and place_of(board, shape, song, gap) == off_chart
      and is_on_chart(board, shape, song, week)
  }

  // The code looks for the earlier week among those before the gap, which comes to the same.
  prove every earlier: Week, gap: Week {
    if earlier < gap and is_on_chart(board, shape, song, earlier) {
      any before in 0..gap { is_on_chart(board, shape, song, before) }
    }
  }

  is_on_chart(board, shape, song, week) and any gap in 0..week {
    place_of(board, shape, song, gap) == off_chart
      and any earlier in 0..gap { is_on_chart(board, shape, song, earlier) }
  }
}

// Each song that's back, in each week that it's back, from the earliest.
pub fn comebacks_on(board: Board, shape: Shape) -> List<Spot> {
  claim every spot: Spot {
    result.has(spot) == is_comeback(board, shape, spot.song, spot.week)
  }

  var spots = List<Spot>()
  for week in 0..week_count {
    for song in 0..max_songs {
      invariant every spot: Spot {
        spots.has(spot)
          == (is_comeback(board, shape, spot.song, spot.week)
            and (spot.week < week or (spot.week == week and spot.song < song)))
      }

      if is_comeback(board, shape, song, week) { spots.push(Spot { song, week }) }
    }
  }

  spots
}
