import ./remarks { News, Remark }
import ./samples { a, b, c, d }

const top_three = Shape { positions: 3, songs: 4 }

// What's left for a song after these remarks, a word to a week. A dash is off the chart.
fn left_for(song: Song, said: [(Song, News)]) -> Text {
  var options = Options(top_three)
  deduce(edit options, top_three, said.map(((about, news)) => Clue(Remark { song: about, news })))
  words = List.filled_by(week_count, week => {
    var word = ""
    for place in 1..=off_chart {
      if options.allows(Spot { song, week }, place) {
        word.add(if place == off_chart { "-" } else { "{place}" })
      }
    }

    word
  })

  words.join(" ")
}

test "with no remarks, anything is possible" {
  expect left_for(a, []) == "123- 123- 123- 123- 123- 123-"
}

test "a position that's taken is closed to the others" {
  expect left_for(b, [(a, :sits(0, 2))]) == "13- 123- 123- 123- 123- 123-"
}

test "a position goes to the only song that can have it" {
  expect left_for(d, [(a, :peaks(2)), (b, :peaks(2)), (c, :falls(1))])
    == "123- 1 123- 123- 123- 123-"
}

test "a song is off the chart before it enters and after it drops out" {
  expect left_for(a, [(a, :enters(2)), (a, :drops_out(4))]) == "- - 123 123 - -"
}

test "a song stays on the chart between two sightings" {
  expect left_for(a, [(a, :sits(1, 3)), (a, :sits(4, 1))]) == "123- 3 123 123 1 123-"
}

test "the biggest climber was on the chart already, and lower" {
  expect left_for(a, [(a, :wins(1, :biggest_climber))]) == "23 12 123- 123- 123- 123-"
}
