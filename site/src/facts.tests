import ./chart { Shape }
import ./samples { a, b }

const top_three = Shape { positions: 3, songs: 5 }

test "a fact is open until its spots decide it" {
  (first, second) = (Spot { song: a, week: 0 }, Spot { song: b, week: 0 })
  fact = Fact.related(first, :above, second)
  var options = Options(top_three)
  options.settle(first, 2)
  expect fact.might_be(true, options) and fact.might_be(false, options)
  options.rule_out(second, 3)
  expect not fact.might_be(true, options)
}

test "a climb of two places is sure to beat a song that can climb only one" {
  fact = Fact.outscores(a, b, 1, :biggest_climber)
  var options = Options(top_three)
  options.settle(Spot { song: a, week: 0 }, 3)
  options.settle(Spot { song: a, week: 1 }, 1)
  expect fact.might_be(false, options)
  options.rule_out(Spot { song: b, week: 1 }, 1)
  expect fact.might_be(true, options) and not fact.might_be(false, options)
}

test "a count of weeks fails as soon as it's passed" {
  fact = Fact.spends(a, Band { best: 1, worst: 1 }, 1, 1)
  var options = Options(top_three)
  options.settle(Spot { song: a, week: 0 }, 1)
  expect fact.might_be(true, options)
  options.settle(Spot { song: a, week: 4 }, 1)
  expect not fact.might_be(true, options)
}
