// How the songs did over the whole summer.
import ./chart { Chart, Song, Week, off_chart, week_count }

pub data Standing { key song: Song, points: Int }

// A week at number one earns a point for each of the chart's positions, and each place below it
// earns one less.
spec fn earned_in(chart: Chart, song: Song, week: Week) -> Int {
  if chart.lists(song, week) { chart.shape.positions - (chart.place(song, week) - 1) } else { 0 }
}

spec fn earned(chart: Chart, song: Song) -> Int {
  range_list(0, week_count).sum(week => earned_in(chart, song, week))
}

fn points_of(chart: Chart, song: Song) -> Int {
  claim result == earned(chart, song)

  positions = chart.runs[song].filter(place => place != off_chart)
  positions.sum(position => chart.shape.positions + 1 - position)
}

pub fn standings_of(chart: Chart) -> List<Standing> {
  // Each of the chart's songs is there once, with the points that it earned, from most to fewest.
  claim result.size == chart.shape.songs
  claim every song in 0..chart.shape.songs { result.any(standing => standing.song == song) }
  claim every standing in result {
    standing.song < chart.shape.songs and standing.points == earned(chart, standing.song)
  }

  claim every rank in 1..result.size { result[rank - 1].points >= result[rank].points }

  var standings = List<Standing>()
  for song in 0..chart.shape.songs {
    standings.push(Standing { song, points: points_of(chart, song) })
  }

  standings.sorted_by(standing => -standing.points)
}

// Returns none if there's a tie, since the host then can't call any hit the biggest.
pub fn biggest_hit(chart: Chart) -> Song? {
  claim every song: Song { (result == song) == earned_most(chart, song) }

  standings = standings_of(chart)
  best = standings[0]
  is_tied = standings.any(other => other.song != best.song and other.points == best.points)
  if is_tied { none } else { best.song }
}

spec fn earned_most(chart: Chart, song: Song) -> Bool {
  song < chart.shape.songs and every other in 0..chart.shape.songs {
    other == song or earned(chart, other) < earned(chart, song)
  }
}
