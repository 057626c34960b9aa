// Names weeks and squares, for the coach's sentences and the host's sign-off. Weeks are given as
// the program counts them, from 0, and are said as the page does, from 1.
import ./board { Cell }
import ./chart { Position, Week }

// As in "week 2", or "weeks 2 and 4".
pub fn weeks_name(weeks: [Week]) -> Text {
  noun = if weeks.size == 1 { "week" } else { "weeks" }
  "{noun} {series(weeks.map(week => week + 1), "and")}"
}

pub fn week_name(week: Week) -> Text { weeks_name([week]) }

// As in "number 3 in week 2", or "number 3 or 4 in week 2 or 5".
pub fn squares_name(positions: [Position], weeks: [Week]) -> Text {
  "number {series(positions, "or")} in week {series(weeks.map(week => week + 1), "or")}"
}

pub fn square_name(cell: Cell) -> Text { squares_name([cell.position], [cell.week]) }

// As in "1, 2 or 4".
fn series(numbers: [Int], conjunction: Str) -> Text {
  var text = ""
  for index, number in numbers {
    if index > 0 {
      text.add(if index == numbers.size - 1 { " {conjunction} " } else { ", " })
    }

    text.add("{number}")
  }

  text
}

expect week_name(1) == "week 2" and weeks_name([1, 3, 5]) == "weeks 2, 4 and 6"
expect square_name(Cell { week: 1, position: 3 }) == "number 3 in week 2"
expect squares_name([3, 4], [1, 4]) == "number 3 or 4 in week 2 or 5"
