import test_tabs { css }
import ./listener { understand }
import ./maker { make_puzzle }
import ./player { drawn, open_restored }
import ./remarks { Remark }
import ./samples { chart_from }
import ./tapes { Show, Tape }

with test_tabs

test "the transcript's English has all of a tape's remarks, and is true of the chart that's drawn" {
  tape = Tape { show: each(Show.breakfast, :drivetime, :midnight), number: each(1, 12, 999) }
  tab = open_restored(tape.show.name, tape.number)
  titles = tab.texts(css(".crate b"))
  chart = chart_from(drawn(tab), tape.show.positions, titles.size)
    else panic("the chart that's drawn breaks a rule")

  var week: Week? = none, heard = List<Remark>()
  for line in tab.texts(css(".stamp, .remark")) {
    if line == "All summer" {
      week = none
    } else if line.strip_prefix("Week ") is some(number) {
      week = (number.to_int() else panic("a week has a number")) - 1
    } else {
      heard.push(understand(line, week, titles))
    }
  }

  for remark in heard { expect remark.is_true_of(chart) }
  remarks = make_puzzle(tape).clues.map(clue => clue.remark)
  expect heard == remarks.sorted_by(remark => remark.week() else week_count)
}
