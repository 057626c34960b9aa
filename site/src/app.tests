// The page as a whole.
import test_tabs { css, open_tab, wait }
import ./player { coach, fill_in, square, tray }
import ./saves { open_restored }
import ./sight { is_readable }

with test_tabs

test "the first moves in README.md go as it says" {
  tab = open_tab("/?show=breakfast&tape=1")
  tab.click("Pick up Foam Party Blues")
  tab.click(square(2, 4))
  expect tab.texts(css(".kept")) == ["That was Foam Party Blues, this week's number four."]
  expect tab.texts(css(".tally")) == ["1/14 fit"]
  tab.click(tray("out", 3))
  expect tab.texts(css(".kept"))[1]
    == "Hankies out. Foam Party Blues has just dropped off the chart."
  expect tab.texts(css(".tally")) == ["2/14 fit"] and tab.count(css(".lines .tail")) == 1
  tab.click("Hint")
  expect coach(tab)
    == "Your chart and the highlighted remark are enough to settle number 1 in week 2."
  expect tab.texts(css(".cited")) == ["A second straight week at number one for Barefoot Radar."]
  tab.click("Reveal it")
  expect tab.name_of(square(2, 1)) == "Week 2, number 1: Barefoot Radar"
  tab.click("Pick up Barefoot Radar")
  tab.click(square(3, 1))
  expect tab.count(css(".lines .song-1:not(.tail)")) == 1
}

test "a full chart wins only when it's right" {
  tab = open_tab("/")
  fill_in(tab, "DBFE BEDF BEDA BDEC BEDC BEDC")
  expect tab.texts(css(".broken")) == ["Deckchair Days climbs one place this week."]
  expect not tab.is_visible("The chart is restored!")
  fill_in(tab, ".... .... .... .... .... .DE.")
  expect tab.is_visible("The chart is restored!")
  expect tab.texts(css(".tally")) == ["14/14 fit"]
}

test "the largest chart fits a small phone, and a hint's remark isn't hidden behind it" {
  tab = open_tab("/?show=midnight")
  tab.resize(340, 660)
  tab.click("Hint")
  wait(1s)
  expect not tab.overflows_horizontally(css("html"))
  expect is_readable(tab, tab.bounding_box(css(".cited")), 660)
}

test "Tab brings each of the transcript's controls out from behind the chart" {
  set_time_limit(120s)
  tab = open_restored("midnight", 12)
  (width, height) = each((340, 660), (890, 700))
  tab.resize(width, height)
  controls = tab.count(css(`.pages :is(a, button, input, select):not([tabindex="-1"])`))
  for stop in 1..=controls {
    for distance in 0..=900 by 150 {
      tab.focus(css(".pages"))
      for _ in 1..stop { tab.press("tab") }
      tab.scroll_by(css(".coach"), 0.0, -5000.0)
      tab.scroll_by(css(".coach"), 0.0, F64(distance))
      tab.press("tab")
      wait(1s)
      expect is_readable(tab, tab.bounding_box(css(".pages :focus")), height)
    }
  }
}

test "nothing that a player does at random breaks the page" {
  set_time_limit(120s)
  open_tab("/").run_random_steps(80)
}
