import ./chart { Shape }
import ./samples { a, b }

const top_three = Shape { positions: 3, songs: 5 }

test "a new entry is kept only once last week rules the song out" {
  clue = Clue(Remark { song: a, news: :enters_at(2, 3) })
  var options = Options(top_three)
  options.settle(at(a, 2), 3)
  expect clue.verdict(options) == :open
  options.settle(at(a, 1), off_chart)
  expect clue.verdict(options) == :kept
  options.settle(at(a, 1), 2)
  expect clue.verdict(options) == :broken
}

test "half of a swap is enough to break it" {
  clue = Clue(Remark { song: a, news: :swaps(1, b) })
  var options = Options(top_three)
  options.settle(at(a, 0), 1)
  options.settle(at(b, 1), 1)
  expect clue.verdict(options) == :open
  options.settle(at(b, 1), 2)
  expect clue.verdict(options) == :broken
}
