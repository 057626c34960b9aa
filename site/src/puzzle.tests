import ./remarks { Remark }
import ./samples { a, small_chart, small_clues }

test "enough true remarks make a puzzle" {
  expect Puzzle.of(small_chart(), small_clues()) is not none
}

test "remarks that leave a choice don't make a puzzle" {
  var clues = small_clues()
  _ = clues.remove(each(0..5))
  expect Puzzle.of(small_chart(), clues) is none
}

test "a false remark doesn't make a puzzle" {
  lie = Clue(Remark { song: a, news: :lasts(2) })
  expect Puzzle.of(small_chart(), small_clues() + [lie]) is none
}
