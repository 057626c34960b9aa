import test_tabs { css, open_tab }
import ./listener { understand }
import ./maker { make_puzzle }
import ./player { coach, drawn, fill_in, pick_up, square }
import ./remarks { Remark }
import ./samples { chart_from }
import ./saves { open_restored }
import ./tapes { Show, Tape }

with test_tabs

test "the transcript has each remark under its week" {
  tab = open_tab("/")
  expect tab.texts(css(".stamp, .remark")) == [
    "Week 1",
    "One place behind Deckchair Days, and breathing down its neck, is Barefoot Radar.",
    "Week 2",
    "Hold on to your hats for Echo Motel, the week's biggest climber.",
    "That was Foam Party Blues, this week's number four.",
    "Week 3",
    "A second straight week at number one for Barefoot Radar.",
    "At number three, turn it up for Deckchair Days.",
    "Hankies out. Foam Party Blues has just dropped off the chart.",
    "Week 4",
    "Deckchair Days and Echo Motel have swapped places.",
    "Hankies out. Arcade Angel has just dropped off the chart.",
    "Week 5",
    "That was Chlorine Kiss, this week's number four.",
    "Week 6",
    "Deckchair Days climbs one place this week.",
    "Barefoot Radar is right where we left it last week.",
    "All summer",
    "In all, Deckchair Days had one week at number one.",
    "Chlorine Kiss was never above its great rival, Echo Motel.",
    "Chlorine Kiss got to number four, and no higher.",
  ]
}

test "the transcript's English has all of a tape's remarks, and is true of the chart that's drawn" {
  tape = Tape { show: each(Show.breakfast, :drivetime, :midnight), number: each(1, 12, 999) }
  tab = open_restored(tape.show.name, tape.number)
  titles = tab.texts(css(".crate b"))
  chart = chart_from(drawn(tab), tape.show.positions, titles.size)
    else panic("the chart that's drawn breaks a rule")

  var week: Week? = none, heard = List<Remark>()
  for line in tab.texts(css(".stamp, .remark")) {
    if line == "All summer" {
      week = none
    } else if line.strip_prefix("Week ") is some(number) {
      week = (number.to_int() else panic("a week has a number")) - 1
    } else {
      heard.push(understand(line, week, titles))
    }
  }

  for remark in heard { expect remark.is_true_of(chart) }
  remarks = make_puzzle(tape).clues.map(clue => clue.remark)
  expect heard == remarks.sorted_by(remark => remark.week() else week_count)
}

test "a title in the transcript picks up its record, and marks the remarks that name it" {
  tab = open_tab("/")
  tab.click(css(".title", text: "Arcade Angel"))
  tab.click(square(3, 4))
  expect drawn(tab) == ".... .... ...A .... .... ...."
  pick_up(tab, 'E')
  expect tab.texts(css(".named")) == [
    "Hold on to your hats for Echo Motel, the week's biggest climber.",
    "Deckchair Days and Echo Motel have swapped places.",
    "Chlorine Kiss was never above its great rival, Echo Motel.",
  ]
}

test "a remark is ticked when it fits, and crossed for as long as it can't" {
  tab = open_tab("/")
  fill_in(tab, ".... ...F")
  expect tab.texts(css(".kept")) == ["That was Foam Party Blues, this week's number four."]
  fill_in(tab, ".... .... ...F")
  expect tab.texts(css(".broken"))
    == ["Hankies out. Foam Party Blues has just dropped off the chart."]
  expect tab.texts(css(".tally")) == ["1/14 fit"]
  expect coach(tab) == "Your chart goes against 1 remark."
  tab.click(square(3, 4))
  expect tab.count(css(".broken")) == 0
}

test "a verdict has its own sign, and its own words for a screen reader" {
  tab = open_tab("/")
  fill_in(tab, ".... ...F ...F")
  (tick, cross) = ("M20 6 9 17l-5-5", "M18 6 6 18M6 6l12 12")
  expect tab.attribute(css(".kept .verdict path"), "d") == tick
  expect tab.attribute(css(".broken .verdict path"), "d") == cross
  expect tab.count(css(".verdict svg")) == 2
  expect tab.attribute(css(".kept .verdict"), "aria-label") == "Fits your chart"
  expect tab.attribute(css(".broken .verdict"), "aria-label") == "Doesn't fit your chart"
  expect tab.count(css(`.verdict[aria-label="Not settled yet"]`)) == 12
}

test "only a week with no remarks is static" {
  tab = open_tab("/?show=breakfast&tape=7")
  expect tab.texts(css(".stamp, .static")).join(", ")
    == "Week 1, Week 2, Week 3, Week 4, Week 5, [The rest is static.], Week 6, All summer"
}

test "the transcript ends with the host's rules" {
  expect open_tab("/").texts(css(".transcript > footer")) == [
    "A song that drops out never returns. A new entry isn't a climber. “Biggest” and “highest” are never ties.",
  ]
}
