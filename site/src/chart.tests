import ./samples { a, c, chart_from, e, runs_from, summer }

test "a chart reads by song and by position" {
  expect summer().place(e, 2) == 3
  expect summer().song_at(3, 3) == c
  expect summer().lists(a, 2) and not summer().lists(a, 3)
}

test "a song can't return, however long it's away" {
  expect chart_from("AB AC AC AC AC AC", 2, 3) is not none
  expect chart_from("AB AC AB AB AB AB", 2, 3) is none
  expect chart_from("AB AC AC AC AC AB", 2, 3) is none
}

test "a position can't be empty" { expect chart_from("AB AB AB AB AB A", 2, 2) is none }

test "a position can't be shared" {
  var runs = runs_from("AB AB AB AB AB AB")
  runs[c][5] = 2
  expect Chart.of(Shape { positions: 2, songs: 3 }, runs) is none
}

test "a chart has no more songs or positions than its shape" {
  expect chart_from("AB AB AB AB AB AC", 2, 2) is none
  expect chart_from("AB AB AB AB AB ABC", 2, 3) is none
}
