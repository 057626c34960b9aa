// How the songs did over the whole summer.
import ./chart { Chart, Song, off_chart }

pub data Standing { key song: Song, points: Int }

// A week in the lowest position earns a point, and each position above it earns one more.
pub fn standings_of(chart: Chart) -> List<Standing> {
  var standings = List<Standing>()
  for song in 0..chart.shape.songs {
    positions = chart.runs[song].filter(place => place != off_chart)
    points = positions.sum(position => chart.shape.positions + 1 - position)
    standings.push(Standing { song, points })
  }

  standings.sorted_by(standing => -standing.points)
}

// Returns none if there's a tie, since the host then can't call any hit the biggest.
pub fn biggest_hit(standings: [Standing]) -> Standing? {
  claim if result is some(best) {
    standings.has(best) and every other in standings { other == best or other.points < best.points }
  }

  best = try standings.max_by(standing => standing.points)
  if standings.any(other => other != best and other.points == best.points) { none } else { best }
}
