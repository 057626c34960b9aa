import test_tabs { css, open_tab }
import ./listener { understand }
import ./maker { make_puzzle }
import ./player { drawn, fill_in, open_restored }
import ./remarks { Remark }
import ./samples { chart_from }
import ./tapes { Show, Tape }

with test_tabs

test "the transcript's English has all of a tape's remarks, and is true of the chart that's drawn" {
  tape = Tape { show: each(Show.breakfast, :drivetime, :midnight), number: each(1, 12, 999) }
  tab = open_restored(tape.show.name, tape.number)
  titles = tab.texts(css(".crate b"))
  chart = chart_from(drawn(tab), tape.show.positions, titles.size)
    else panic("the chart that's drawn breaks a rule")

  var week: Week? = none, heard = List<Remark>()
  for line in tab.texts(css(".stamp, .remark")) {
    if line == "All summer" {
      week = none
    } else if line.strip_prefix("Week ") is some(number) {
      week = (number.to_int() else panic("a week has a number")) - 1
    } else {
      heard.push(understand(line, week, titles))
    }
  }

  for remark in heard { expect remark.is_true_of(chart) }
  remarks = make_puzzle(tape).clues.map(clue => clue.remark)
  expect heard == remarks.sorted_by(remark => remark.week() else week_count)
}

test "a verdict has its own sign, and its own words for a screen reader" {
  tab = open_tab("/")
  fill_in(tab, ".... ...F ...F")
  (tick, cross) = ("M20 6 9 17l-5-5", "M18 6 6 18M6 6l12 12")
  expect tab.attribute(css(".kept .verdict path"), "d") == tick
  expect tab.attribute(css(".broken .verdict path"), "d") == cross
  expect tab.count(css(".verdict svg")) == 2
  expect tab.attribute(css(".kept .verdict"), "aria-label") == "Fits your chart"
  expect tab.attribute(css(".broken .verdict"), "aria-label") == "Doesn't fit your chart"
  expect tab.count(css(`.verdict[aria-label="Not settled yet"]`)) == 12
}

test "only a week with no remarks is static" {
  tab = open_tab("/?show=breakfast&tape=7")
  expect tab.texts(css(".stamp, .static")).join(", ")
    == "Week 1, Week 2, Week 3, Week 4, Week 5, [The rest is static.], Week 6, All summer"
}

test "the transcript ends with the host's rules" {
  expect open_tab("/").texts(css(".transcript > footer")) == [
    "A song that drops out never returns. A new entry isn't a climber. “Biggest” and “highest” are never ties.",
  ]
}
