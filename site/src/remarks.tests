import ./samples { a, b, c, e, f, g, chart_from, summer }

// The letters of all the songs that the host could say this about.
fn who(news: News, chart: Chart = summer()) -> Text {
  var letters = ""
  for song in 0..chart.shape.songs {
    if Remark { song, news }.is_true_of(chart) { letters.push(u8('A' + song)) }
  }

  letters
}

test "arrivals and departures" {
  expect who(:sits(0, 3)) == "C"
  expect who(:enters(3)) == "FG" and who(:enters(2)) == ""
  expect who(:enters_at(3, 2)) == "G" and who(:enters_at(3, 3)) == ""
  expect who(:drops_out(3)) == "AB"
}

test "entering isn't climbing, and dropping out isn't falling" {
  expect who(:climbs(1)) == "C" and who(:climbs(3)) == ""
  expect who(:falls(3)) == "CE"
  expect who(:moves(1, 2)) == "C" and who(:moves(1, -2)) == "A" and who(:moves(1, 0)) == "B"
  expect who(:moves(1, 3)) == "" and who(:moves(1, -3)) == ""
  expect who(:wins(1, :biggest_climber)) == "C" and who(:wins(3, :biggest_climber)) == ""
  expect who(:wins(3, :biggest_faller)) == "C"
}

test "the highest new entry is the one nearest the top" {
  expect who(:wins(3, :highest_entry)) == "F" and who(:wins(4, :highest_entry)) == ""
}

test "nobody is biggest in a tie" {
  expect who(:climbs(5)) == "CE" and who(:wins(5, :biggest_climber)) == ""
  expect who(:falls(5)) == "FG" and who(:wins(5, :biggest_faller)) == ""
}

test "a third week at number two is exactly the third" {
  expect who(:stays(2, 2, 0)) == "B"
  expect who(:stays(2, 2, 1)) == "" and who(:stays(3, 2, 0)) == ""
  expect who(:stays(2, 1, 1)) == "C" and who(:stays(2, 1, 0)) == ""
}

test "songs are compared only while both are on the chart" {
  expect who(:swaps(1, a)) == "C" and who(:swaps(1, e)) == ""
  expect who(:replaces(3, c)) == "F" and who(:replaces(3, f)) == ""
  expect who(:beats(0, c)) == "AB" and who(:beats(0, g)) == ""
  expect who(:just_beats(0, c)) == "B"
  expect who(:never_above(b)) == "BDEFG"
}

test "number six isn't just ahead of a song that's off the chart" {
  chart = chart_from("ABCDEF ".repeat(6), 6, 7) else panic("it keeps the rules")
  expect who(:just_beats(0, g), chart) == ""
}

test "looking back on the summer" {
  expect who(:peaks(1)) == "ACEF" and who(:peaks(2)) == "BG" and who(:peaks(3)) == ""
  expect who(:lasts(3)) == "ABFG" and who(:lasts(6)) == "C"
  expect who(:reigns(2)) == "CF"
}
