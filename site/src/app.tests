import test_tabs { css, open_tab, wait }
import ./player { coach, drawn, fill_in, open_restored, pick_up, square }

with test_tabs

test "the transcript has each remark under its week" {
  tab = open_tab("/")
  expect tab.texts(css(".stamp, .remark")) == [
    "Week 1",
    "One place behind Deckchair Days, and breathing down its neck, is Barefoot Radar.",
    "Week 2",
    "Hold on to your hats for Echo Motel, the week's biggest climber.",
    "That was Foam Party Blues, this week's number four.",
    "Week 3",
    "A second straight week at number one for Barefoot Radar.",
    "At number three, turn it up for Deckchair Days.",
    "Hankies out. Foam Party Blues has just dropped off the chart.",
    "Week 4",
    "Deckchair Days and Echo Motel have swapped places.",
    "Hankies out. Arcade Angel has just dropped off the chart.",
    "Week 5",
    "That was Chlorine Kiss, this week's number four.",
    "Week 6",
    "Deckchair Days climbs one place this week.",
    "Barefoot Radar is right where we left it last week.",
    "All summer",
    "In all, Deckchair Days had one week at number one.",
    "Chlorine Kiss was never above its great rival, Echo Motel.",
    "Chlorine Kiss got to number four, and no higher.",
  ]
}

test "a record is placed, moved, replaced and lifted" {
  tab = open_tab("/")
  fill_in(tab, "AB.. .A..")
  expect drawn(tab) == "AB.. .A.. .... .... .... ...."
  tab.click(square(1, 2))
  expect drawn(tab) == ".A.. .A.. .... .... .... ...."
  expect tab.attribute(square(1, 2), "aria-label") == "Week 1, number 2: Arcade Angel"
  tab.click(square(1, 2))
  expect drawn(tab) == ".... .A.. .... .... .... ...."
}

test "a title in the transcript picks up its record, and marks the remarks that name it" {
  tab = open_tab("/")
  tab.click(css(".title", text: "Arcade Angel"))
  tab.click(square(3, 4))
  expect drawn(tab) == ".... .... ...A .... .... ...."
  pick_up(tab, 'E')
  expect tab.texts(css(".named")) == [
    "Hold on to your hats for Echo Motel, the week's biggest climber.",
    "Deckchair Days and Echo Motel have swapped places.",
    "Chlorine Kiss was never above its great rival, Echo Motel.",
  ]
}

test "a line joins a song's records only in neighboring weeks" {
  tab = open_tab("/")
  fill_in(tab, "..B. B... .... .B..")
  expect tab.count(css(".lines path")) == 1
  expect tab.attribute(css(".lines .song-1"), "d") == "M50 250C100 250 100 50 150 50"
}

test "a song has a tail where a full week shows that it entered or dropped out" {
  tab = open_tab("/")
  fill_in(tab, "E... ABC. .F..")
  expect tab.count(css(".lines path")) == 0
  fill_in(tab, ".... ...D")
  expect tab.attribute(css(".lines .tail.song-4"), "d") == "M50 50C100 50 92 50 92 400"
  expect tab.attribute(css(".lines .tail.song-5"), "d") == "M208 400C208 150 200 150 250 150"
}

test "a remark is ticked when it fits, and crossed for as long as it can't" {
  tab = open_tab("/")
  fill_in(tab, ".... ...F")
  expect tab.texts(css(".kept")) == ["That was Foam Party Blues, this week's number four."]
  fill_in(tab, ".... .... ...F")
  expect tab.texts(css(".broken"))
    == ["Hankies out. Foam Party Blues has just dropped off the chart."]
  expect tab.texts(css(".tally")) == ["1/14 fit"]
  expect coach(tab) == "Your chart goes against 1 remark."
  tab.click(square(3, 4))
  expect tab.count(css(".broken")) == 0
}

test "a song that comes back is pointed out" {
  tab = open_tab("/")
  fill_in(tab, "DBAE BEDF ...A")
  expect tab.texts(css(".wrong .caption")) == ["Arcade Angel"]
  expect coach(tab) == "Arcade Angel is back in week 3, but a song that drops out never returns."
}

test "a full chart wins only when it's right" {
  tab = open_tab("/")
  fill_in(tab, "DBFE BEDF BEDA BDEC BEDC BEDC")
  expect tab.texts(css(".broken")) == ["Deckchair Days climbs one place this week."]
  expect not tab.is_visible("The chart is restored!")
  fill_in(tab, ".... .... .... .... .... .DE.")
  expect tab.is_visible("The chart is restored!")
  expect tab.texts(css(".tally")) == ["14/14 fit"]
}

test "the largest chart fits a small phone, and a hint's remark isn't hidden behind it" {
  tab = open_tab("/?show=midnight")
  tab.resize(340, 660)
  tab.click("Hint")
  wait(1s)
  expect not tab.overflows_horizontally(css("html"))
  desk = tab.bounding_box(css(".desk"))
  remark = tab.bounding_box(css(".cited"))
  expect desk.y + desk.height <= remark.y and remark.y + remark.height <= 660.0
}

test "Tab brings each of the transcript's controls out from behind the chart" {
  set_time_limit(120s)
  tab = open_restored("midnight", 12)
  (width, height) = each((340, 660), (890, 700))
  tab.resize(width, height)
  controls = tab.count(css(`.pages :is(a, button, input, select):not([tabindex="-1"])`))
  for stop in 1..=controls {
    for distance in 0..=900 by 150 {
      tab.focus(css(".pages"))
      for _ in 1..stop { tab.press("tab") }
      tab.scroll_by(css(".coach"), 0.0, -5000.0)
      tab.scroll_by(css(".coach"), 0.0, F64(distance))
      tab.press("tab")
      wait(1s)
      (desk, focused) = (tab.bounding_box(css(".desk")), tab.bounding_box(css(".pages :focus")))
      expect desk.y + desk.height <= focused.y < F64(height)
    }
  }
}

test "a line is centered between its two squares" {
  tab = open_tab("/")
  (width, height) = each((1366, 768), (390, 800))
  tab.resize(width, height)
  fill_in(tab, ".... A... ..A.")
  line = tab.bounding_box(css(".lines path"))
  (first, last) = (tab.bounding_box(square(2, 1)), tab.bounding_box(square(3, 3)))
  expect (line.x + line.width / 2.0 - last.x).abs() < 1.0
  expect (2.0 * line.y + line.height - first.y - last.y - last.height).abs() < 2.0
}

test "a restored chart's lines still meet their squares, with the trays gone" {
  tab = open_restored("breakfast", 1)
  (width, height) = each((1366, 768), (390, 800))
  tab.resize(width, height)
  line = tab.bounding_box(css(".saluted .outline"))
  (top, bottom) = (tab.bounding_box(square(2, 2)), tab.bounding_box(square(1, 4)))
  expect (line.x + line.width / 2.0 - top.x).abs() < 1.0
  expect (2.0 * line.y + line.height - top.y - bottom.y - bottom.height).abs() < 2.0
}

test "nothing that a player does at random breaks the page" {
  set_time_limit(120s)
  open_tab("/").run_random_steps(80)
}

test "the headings name the weeks, the positions and the show" {
  tab = open_tab("/?show=drivetime")
  expect tab.texts(css("[role=columnheader]"))[1..].join(", ")
    == "Week 1, Week 2, Week 3, Week 4, Week 5, Week 6"
  expect tab.texts(css("[role=rowheader]")) == ["1", "2", "3", "4", "5"]
  expect tab.is_visible("Rex Halloway's Top 5")
}

test "an empty hand picks a record up from the chart" {
  tab = open_tab("/")
  fill_in(tab, "D...")
  tab.click("Pick up Deckchair Days")
  tab.click(square(1, 1))
  tab.click(square(2, 3))
  expect drawn(tab).starts_with("D... ..D.")
}
