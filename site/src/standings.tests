import ./samples { c, chart_from, summer }

test "points add up over the summer" {
  standings = standings_of(summer())
  expect standings.map(standing => standing.points) == [15, 11, 11, 9, 7, 6, 1]
  expect biggest_hit(summer()) == c
}

test "no hit is the biggest in a tie" {
  chart = chart_from("AB AB AB BA BA BA", 2, 2) else panic("it keeps the rules")
  expect biggest_hit(chart) is none
}
