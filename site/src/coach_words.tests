import ./samples { a, ruled_in, ruled_out, struck }

test "one ruling takes one sentence" {
  expect lesson_from([ruled_in(a, 0)], "Angel") == "Angel was on the chart in week 1."
  expect lesson_from([ruled_out(a, 5)], "Angel") == "Angel was off the chart in week 6."
  expect lesson_from([struck(a, 2, 1)], "Angel") == "Angel wasn't number 1 in week 3."
}

test "rulings of a kind are said together, and so are weeks with the same strikes" {
  rulings = [
    struck(a, 0, 1), struck(a, 0, 2), struck(a, 1, 6), ruled_in(a, 1), struck(a, 2, 1),
    struck(a, 2, 2), ruled_out(a, 3), ruled_out(a, 4), ruled_out(a, 5),
  ]

  expect lesson_from(rulings, "Angel")
    == "Angel was on the chart in week 2. It was off the chart in weeks 4, 5 and 6. "
      + "It wasn't number 1 or 2 in week 1 or 3, nor number 6 in week 2."
}
