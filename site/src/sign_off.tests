import test_tabs { BoundingBox, BrowserTab, css, open_blank_tab, open_tab, wait }
import ./player { drawn, fill_in, first_answer, rule, square }
import ./lines { Move }
import ./samples { a, chart_from }
import ./saves { open_restored, open_with, save_of, store_save, tape_name }
import ./sight { is_in_view, is_readable }
import ./singles { Single }

with test_tabs

test "a restored chart has the summer's standings, and leads to the next tape" {
  tab = open_tab("/")
  expect not tab.is_visible("That's our summer!")
  fill_in(tab, first_answer)
  expect tab.is_visible("That's our summer!")
  expect tab.is_visible("The biggest hit of them all was Barefoot Radar, by Lola Zephyr.")
  expect tab.texts(css("#sign-off li > :not(.bar)")).join(" ")
    == "Barefoot Radar 23 Deckchair Days 16 Echo Motel 14 Chlorine Kiss 3 Foam Party Blues 3 Arcade Angel 1"
  expect (tab.attribute(css(".song-3 .bar"), "style") else "").contains("69%")
  expect tab.is_visible("A week at number one earns 4 points, and each place below it one less.")
  tab.click("Play another tape")
  expect tab.address() == "/?show=breakfast&tape=2" and not tab.is_visible("That's our summer!")
}

test "a stray click doesn't spoil a restored chart" {
  tab = open_tab("/")
  fill_in(tab, first_answer)
  fill_in(tab, "A...")
  tab.click("Erase")
  tab.click(square(2, 2))
  expect drawn(tab) == first_answer
}

test "the host crowns nobody in a tie" {
  chart = chart_from("AB AB AB BA BA BA", 2, 2) else panic("it keeps the rules")
  expect last_word(chart, []) == "It's a dead heat at the top, so they'll have to share the crown."
}

fn host_words(tab: BrowserTab) -> List<Text> { tab.texts(css("#sign-off p")) }

const first_words: List<Text> = [
  "The biggest hit of them all was Barefoot Radar, by Lola Zephyr.",
  "The summer's biggest climb was Echo Motel, up two places in week 2.",
]

test "the host tells of the biggest climb after the biggest hit, and it isn't a remark" {
  tab = open_tab("/")
  fill_in(tab, first_answer)
  expect tab.texts(css("#sign-off :is(p, li:first-child b)")) == first_words + ["23"]
  expect tab.texts(css(".tally")) == ["14/14 fit"] and tab.count(css(".verdict")) == 14
}

test "the host gives the biggest climb's song, its places and its week" {
  (show, number, climb) = each(
    ("breakfast", 5, "Flamingo Fever, up three places in week 4"),
    ("drivetime", 4, "Hula Hotline, up three places in week 6"),
    ("midnight", 14, "Escalator Love, up four places in week 2"),
    ("midnight", 134, "Airmail Heart, up five places in week 2"),
  )
  tab = open_restored(show, number)
  expect host_words(tab)[1..] == ["The summer's biggest climb was {climb}."]
  if number == 5 {
    expect host_words(tab)[0].contains("them all was Flamingo Fever")
  }
}

test "the host calls no climb the biggest in a tie, even if one song made them all" {
  (show, number, climbs) = each(
    ("breakfast", 2, "Borrowed Bike in week 6; Flip-Flop Waltz in week 3"),
    ("midnight", 990, "Firefly Taxi in weeks 2, 4 and 6"),
    (
      "midnight",
      232,
      "Arcade Angel in week 2; Bandstand Fog in week 5; Call Me Collect in weeks 3 and 4; Firefly Taxi in weeks 2, 4 and 6",
    ),
  )
  expect host_words(open_restored(show, number))[1..]
    == ["The climbing honors are shared, at two places each: {climbs}."]
}

expect salute([Move { song: a, week: 5, from: 2, to: 1 }], [Single { title: "Alone", artist: "" }])
  == "The summer's biggest climb was Alone, up one place in week 6."

// A song's letter, the week that it climbed into, and its two positions.
type Stretch = (u8, Int, Int, Int)

fn marks_just(tab: BrowserTab, stretches: [Stretch]) -> Bool {
  tab.count(css(".saluted")) == stretches.size and stretches.all(((letter, week, from, to)) => {
    (x, start, end) = (100 * (week - 1), 100 * from - 50, 100 * to - 50)
    path = "M{x - 50} {start}C{x} {start} {x} {end} {x + 50} {end}"
    tab.count(css(".saluted.song-{letter - 'A'} .outline[d='{path}']")) == 1
  })
}

test "just the climbs that the host tells of are marked" {
  expect marks_just(open_restored("breakfast", 1), [('E', 2, 4, 2)])
  expect marks_just(open_restored("breakfast", 5), [('F', 4, 4, 1)])
  expect marks_just(open_restored("drivetime", 4), [('H', 6, 5, 2)])
  expect marks_just(open_restored("midnight", 14), [('E', 2, 6, 2)])
  expect marks_just(open_restored("breakfast", 2), [('B', 6, 3, 1), ('F', 3, 4, 2)])
  expect marks_just(open_restored("midnight", 990), [
    ('F', 2, 6, 4), ('F', 4, 6, 4), ('F', 6, 3, 1),
  ])
}

fn has_salute(tab: BrowserTab) -> Bool {
  host_words(tab) == first_words
    and marks_just(tab, [('E', 2, 4, 2)])
    and tab.count(css(".trays")) == 0
}

fn has_no_salute(tab: BrowserTab) -> Bool {
  not tab.has_text(css("body"), "biggest climb was")
    and marks_just(tab, [])
    and tab.texts(css(".trays .label")) == ["In", "Out"]
}

test "the line and the mark take the place of the In and Out rows just while the chart is restored" {
  tab = open_tab("/")
  fill_in(tab, "DBFE BEDF BEDA BDEC BEDC BDE.")
  rule(tab, "B", "in", 1)
  expect has_no_salute(tab)
  fill_in(tab, ".... .... .... .... .... ...A")
  expect has_no_salute(tab)
  tab.click("Undo")
  fill_in(tab, ".... .... .... .... .... ...C")
  expect has_salute(tab)
  tab.click("Undo")
  expect has_no_salute(tab) and tab.texts(css("#in-1 .ruling")) == ["B"]
  tab.click("Redo")
  tab.reload()
  expect has_salute(tab)
  tab.click("Start over")
  tab.click("Clear the chart")
  expect has_no_salute(tab)
}

test "the line and the mark don't follow the player to a tape that hasn't been played" {
  tab = open_restored("drivetime", 4)
  expect tab.has_text(css("body"), "biggest climb was") and tab.count(css(".saluted")) == 1
  tab.click("Next tape")
  expect has_no_salute(tab)
}

test "the tune counts down each week, and stops at its end or when the chart is cleared" {
  tab = open_with(save_of(restored: [tape_name("breakfast", 1)]))
  tab.click("Hear the chart")
  expect tab.attribute(css(".sounding"), "id") == "cell-1-4"
  wait(1500ms)
  expect tab.attribute(css(".sounding"), "id") == "cell-2-3"
  wait(6s)
  tab.click("Hear the chart")
  tab.click("Start over")
  tab.click("Clear the chart")
  expect tab.count(css(".sounding")) == 0
  tab.click("Undo")
  expect tab.is_visible("Hear the chart")
}

test "Stop ends the tune" {
  tab = open_restored("breakfast", 1)
  tab.click("Hear the chart")
  tab.click("Stop")
  wait(1s)
  expect tab.count(css(".sounding")) == 0 and tab.is_visible("Hear the chart")
}

test "in a narrow window, Shift+Tab doesn't leave the focus hidden behind the chart" {
  tab = open_restored("midnight", 12)
  tab.resize(800, 700)
  tab.focus("Hear the chart")
  for _ in 0..8 { tab.press("down") }
  wait(1s)
  tab.press("shift+tab")
  wait(1s)
  expect tab.is_focused("Play another tape")
  expect is_readable(tab, tab.bounding_box("Play another tape"), 700)
}

// From the top of the sign-off to the end of the host's words.
fn opening(tab: BrowserTab) -> BoundingBox {
  (card, words) = (tab.bounding_box(css("#sign-off")), tab.bounding_box(css("#sign-off header")))
  BoundingBox { ..card, height: words.y + words.height - card.y }
}

fn shows_host_and_chart(tab: BrowserTab, height: Int) -> Bool {
  wait(1s)
  is_readable(tab, opening(tab), height) and is_in_view(tab.bounding_box(css(".chart")), height)
}

test "a chart that's restored by hints is in view with all of the host's words" {
  set_time_limit(120s)
  (number, width, height) = each((19, 390, 800), (19, 1366, 768), (7, 390, 800))
  tab = open_tab("/?show=midnight&tape={number}")
  tab.resize(width, height)
  for _ in 0..3 * 36 {
    if tab.is_disabled("Hint") { break }
    tab.press("?")
    tab.click("Reveal it")
  }

  expect shows_host_and_chart(tab, height)
  if number == 19 {
    expect tab.texts(css("#sign-off header :is(h3, p)")) == [
      "That's our summer!",
      "The biggest hit of them all was Eleven Tuesdays, by Teddy Sorbet.",
      "The summer's biggest climb was Ice Cube Cha-Cha, up three places in week 3.",
    ]
  }
}

test "the longest sign-off comes into view from either end of the transcript, and when reopened" {
  set_time_limit(120s)
  (width, height) = each((340, 660), (390, 800), (890, 640), (1366, 768))
  tab = open_blank_tab()
  tab.add_touch_screen()
  tab.resize(width, height)
  tab.visit("/?show=midnight&tape=232")
  store_save(tab, save_of(restored: [tape_name("midnight", 232)]))
  tab.click("Start over")
  tab.click("Clear the chart")
  for distance in [5000.0, -5000.0] {
    tab.scroll_by(css(if width > 896 { ".pages" } else { ".coach" }), 0.0, distance)
    wait(1s)
    tab.press("ctrl+z")
    expect shows_host_and_chart(tab, height)
    tab.press("ctrl+shift+z")
  }

  tab.press("ctrl+z")
  tab.click("Next tape")
  tab.click("Previous tape")
  expect shows_host_and_chart(tab, height)
  tab.reload()
  expect shows_host_and_chart(tab, height)
}

test "the host's words come into view on a phone that's too short to pin the chart" {
  tab = open_tab("/")
  tab.resize(740, 360)
  fill_in(tab, first_answer)
  wait(1s)
  expect is_in_view(opening(tab), 360)
}
