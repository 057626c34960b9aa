import test_tabs { css, open_tab, wait }
import ./player { drawn, fill_in, first_answer, open_restored, square }
import ./samples { chart_from }

with test_tabs

test "a restored chart has the summer's standings, and leads to the next tape" {
  tab = open_tab("/")
  expect not tab.is_visible("That's our summer!")
  fill_in(tab, first_answer)
  expect tab.is_visible("That's our summer!")
  expect tab.is_visible("The biggest hit of them all was Barefoot Radar, by Lola Zephyr.")
  expect tab.texts(css("#sign-off li > :not(.bar)")).join(" ")
    == "Barefoot Radar 23 Deckchair Days 16 Echo Motel 14 Chlorine Kiss 3 Foam Party Blues 3 Arcade Angel 1"
  expect (tab.attribute(css(".song-3 .bar"), "style") else "").contains("69%")
  expect tab.is_visible("A week at number one earns 4 points, and each place below it one less.")
  tab.click("Play another tape")
  expect tab.address() == "/?show=breakfast&tape=2" and not tab.is_visible("That's our summer!")
}

test "a stray click doesn't spoil a restored chart" {
  tab = open_tab("/")
  fill_in(tab, first_answer)
  fill_in(tab, "A...")
  tab.click("Erase")
  tab.click(square(2, 2))
  expect drawn(tab) == first_answer
}

test "the host crowns nobody in a tie" {
  chart = chart_from("AB AB AB BA BA BA", 2, 2) else panic("it keeps the rules")
  expect last_word(chart, []) == "It's a dead heat at the top, so they'll have to share the crown."
}

test "the tune counts down each week, and stops at its end or when the chart is cleared" {
  tab = open_tab("/")
  tab.store(:local, "shelf", `{"restored":[{"show":"breakfast","number":1}]}`)
  tab.click("Hear the chart")
  expect tab.attribute(css(".sounding"), "id") == "cell-1-4"
  wait(1500ms)
  expect tab.attribute(css(".sounding"), "id") == "cell-2-3"
  wait(6s)
  tab.click("Hear the chart")
  tab.click("Start over")
  tab.click("Clear the chart")
  expect tab.count(css(".sounding")) == 0
  tab.click("Undo")
  expect tab.is_visible("Hear the chart")
}

test "Stop ends the tune" {
  tab = open_restored("breakfast", 1)
  tab.click("Hear the chart")
  tab.click("Stop")
  wait(1s)
  expect tab.count(css(".sounding")) == 0 and tab.is_visible("Hear the chart")
}

test "in a narrow window, Shift+Tab doesn't leave the focus hidden behind the chart" {
  tab = open_restored("midnight", 12)
  tab.resize(800, 700)
  tab.focus("Hear the chart")
  for _ in 0..8 { tab.press("down") }
  wait(1s)
  tab.press("shift+tab")
  wait(1s)
  desk = tab.bounding_box(css(".desk"))
  expect tab.is_focused("Play another tape")
  expect tab.bounding_box("Play another tape").y >= desk.y + desk.height
}
