import ./rulings { Ruling }
import ./samples { a, c, board_from, ruled_in, ruled_out, struck }

const top_two = Shape { positions: 2, songs: 4 }

test "a gap is a comeback only once there's no room in it" {
  expect not is_comeback(board_from("AB .B AB"), top_two, a, 2)
  expect is_comeback(board_from("AB CB AB"), top_two, a, 2)
  expect is_comeback(board_from("A. .. CB .. A."), top_two, a, 4)
  expect not is_comeback(board_from("AB CB AB"), top_two, c, 1)
}

// The weeks in which A is back, counting from 0.
fn weeks_back(weeks: Str, rulings: [Ruling]) -> List<Int> {
  comebacks_on(board_from(weeks, rulings), top_two)
    .filter(spot => spot.song == a)
    .map(spot => spot.week)
}

test "an In counts as a record in a comeback, and an Out as a full week" {
  expect weeks_back("A. .. A.", [ruled_out(a, 1)]) == [2]
  expect weeks_back(".. BC .. .. A.", [ruled_in(a, 0), ruled_in(a, 3)]) == [3, 4]
  expect weeks_back("A. .. A.", [struck(a, 1, 1), struck(a, 1, 2)]) == []
}

test "a ruling that the records go against makes no comeback, and hides none" {
  expect weeks_back("A. A. A.", [ruled_out(a, 1)]) == []
  expect weeks_back("BC .. A.", [ruled_in(a, 0), ruled_out(a, 1)]) == []
  expect weeks_back("A. .. BC", [ruled_out(a, 1), ruled_in(a, 2)]) == []
  expect weeks_back("A. BC A.", [ruled_in(a, 1)]) == [2]
}
