// Invents a summer of hits.
import random { Rng }
import ./chart { Chart, Runs, Shape, Song, max_songs, off_chart, week_count }

// Every song gets on to the chart at some time, and its letter says nothing about when.
pub fn invent_chart(shape: Shape, edit rng: Rng) -> Chart {
  require 2 <= shape.positions <= shape.songs

  claim result.shape == shape and result.has_no_return()

  var waiting = List<Song>()
  for song in 0..shape.songs { waiting.push(song) }
  rng.shuffle(edit waiting)

  var runs: Runs = [[off_chart; week_count]; max_songs]
  var order = List<Song>()
  for week, entries in entries_by_week(shape, edit rng) {
    order = jostle(order, edit rng)
    order.truncate(shape.positions - entries)
    for _ in 0..entries {
      // Of two tries, the lower place wins, since few songs go straight to the top.
      row = max(rng.below(order.size + 1), rng.below(order.size + 1))
      order.insert(row, waiting.remove(0))
    }

    for row, song in order { runs[song][week] = row + 1 }
  }

  Chart.of(shape, runs) else panic("an invented chart broke a rule")
}

// How many songs arrive in each week. After the first, there are at most two.
fn entries_by_week(shape: Shape, edit rng: Rng) -> List<Int> {
  var openings = List<Int>()
  for week in 1..week_count { openings.extend([week, week]) }
  chosen = rng.sample(openings, shape.songs - shape.positions)
  List.filled_by(week_count, week => {
    if week == 0 { shape.positions } else { chosen.count(opening => opening == week) }
  })
}

// How far a week's luck can carry a song, in hundredths of a position.
const luck = 520

fn jostle(order: [Song], edit rng: Rng) -> List<Song> {
  var ranked = List<(Int, Song)>()
  for row, song in order { ranked.push((row * 100 + rng.below(luck), song)) }
  ranked.sorted().map(((_, song)) => song)
}
