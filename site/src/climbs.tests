import ./samples { a, b, board_from, c, chart_from, d }

fn saluted_on(weeks: Str) -> List<Move> {
  chart = chart_from(weeks, 4, 6) else panic("it keeps the rules")
  climbs_to_salute(board_from(weeks), chart)
}

test "the biggest climb is the most places in one week, and not in several" {
  expect saluted_on("ABCD ABDC ADBC DABC DCAB DCAB") == [Move { song: c, week: 4, from: 4, to: 2 }]
}

test "a new entry isn't a climber, even at number one" {
  expect saluted_on("ABCD EABC EABC EABC EABC EBAC") == [Move { song: b, week: 5, from: 3, to: 2 }]
}

test "climbs tie in one week, in different weeks, or by one song" {
  expect saluted_on("ABCD CDAB CDAB CDAB CDAB CDAB")
    == [Move { song: c, week: 1, from: 3, to: 1 }, Move { song: d, week: 1, from: 4, to: 2 }]
  expect saluted_on("ABCD BACD BACD ABCD ABCD ABCD")
    == [Move { song: a, week: 3, from: 2, to: 1 }, Move { song: b, week: 1, from: 2, to: 1 }]
  expect saluted_on("ABCD ADBC ABDC ABCD ADBC ADBC")
    == [Move { song: d, week: 1, from: 4, to: 2 }, Move { song: d, week: 4, from: 4, to: 2 }]
}

expect saluted_on("ABCD ABCD EABC EABC EABC EABC").is_empty()

test "there's nothing to salute while a square is empty or wrong" {
  chart = chart_from("ABCD DABC DABC DABC DABC DABC", 4, 6) else panic("it keeps the rules")
  last_week = each("DAB.", "DABE", "DACB", "DABC")
  expect climbs_to_salute(board_from("ABCD DABC DABC DABC DABC {last_week}"), chart).is_empty()
    == (last_week != "DABC")
}
