import test_tabs { css, open_tab }

with test_tabs

test "the help opens and closes, and keys don't reach the game behind it" {
  tab = open_tab("/")
  tab.click("How to play")
  expect tab.is_visible("Said only when there's no tie.")
  tab.press("a")
  tab.press("escape")
  expect not tab.is_visible("Said only when there's no tie.")
  expect tab.count(css(`.crate [aria-pressed="true"]`)) == 0
}

// A player reasons from these, so any new wording has to agree with remarks.stet.
test "the glossary gives each term the meaning that the puzzles use" {
  tab = open_tab("/")
  tab.click("How to play")
  entries = tab.texts(css(".terms dt, .terms dd"))
  expect List.filled_by(entries.size / 2, at => "{entries[2 * at]}: {entries[2 * at + 1]}") == [
    "New entry: On the chart this week, and not last week.",
    "Climber, faller: On the chart in both weeks, and moved. Entering isn't climbing, and dropping out isn't falling.",
    "Biggest, highest: Said only when there's no tie.",
    "Swapped places: Each song now has the position that the other had last week.",
    "A third straight week: At that position this week and the two before, but not the week before those.",
    "Peaked: Reached that position at least once, and never went higher.",
    "Never above: Was the lower of the two in every week that they shared the chart.",
  ]
}

test "the help says what each ruling means, and has the key for striking" {
  tab = open_tab("/")
  tab.click("How to play")
  expect tab.texts(css(".rulings dt")) == ["Strike", "In", "Out"]
  expect tab.texts(css(".rulings dd")).map(text => "{text.cut('.').0}") == [
    "The song isn't in this square",
    "The song is somewhere on the chart this week",
    "The song is off the chart this week",
  ]
  expect tab.is_visible("Strike on or off")
}
