import random
import test_tabs { BrowserTab, css, open_tab, wait }
import ./player { coach, drawn, fill_in, first_answer, pick_up, rule, square, strike }
import ./sight { is_in_view, is_readable }
import ./tapes { Show }

with test_tabs

test "a hint points to a square and its remark, and gives the song only when asked" {
  tab = open_tab("/")
  tab.click("Hint")
  expect coach(tab)
    == "Your chart and the highlighted remark are enough to settle number 1 in week 2."
  expect tab.attribute(css(".hinted"), "aria-label") == "Week 2, number 1: empty"
  expect tab.texts(css(".cited")) == ["A second straight week at number one for Barefoot Radar."]
  tab.click("Reveal it")
  expect drawn(tab) == ".... B... .... .... .... ...."
  expect tab.count(css(".hinted, .cited")) == 0
}

// All that a screen reader is told when the coach speaks, whether or not it's drawn.
fn announced(tab: BrowserTab) -> Text { tab.texts(css(".coach [role=status]")).join("") }

test "a hint is announced with its remark's heading and words, until it's revealed" {
  tab = open_tab("/")
  tab.click("Hint")
  expect announced(tab)
    == "Your chart and the highlighted remark are enough to settle number 1 in week 2. "
      + "Week 3: A second straight week at number one for Barefoot Radar."
  tab.click("Reveal it")
  expect announced(tab)
    == "Read what the host said. Then pick up a record, and put it on the chart."
}

test "a hint finds a mistake that no single remark shows" {
  tab = open_tab("/")
  fill_in(tab, "D.A.")
  expect tab.count(css(".broken")) == 0
  tab.click("Hint")
  expect coach(tab) == "Arcade Angel wasn't number 3 in week 1."
  tab.click("Take it off")
  expect drawn(tab).starts_with("D...")
}

test "a hint reports a wrong strike, once there's no wrong record" {
  tab = open_tab("/")
  strike(tab, "D", 3, 3)
  expect tab.texts(css(".broken")) == ["At number three, turn it up for Deckchair Days."]
  tab.click("Hint")
  expect coach(tab) == "Your strike for Deckchair Days at number 3 in week 3 is wrong."
  expect tab.attribute(css(".hinted"), "id") == "cell-3-3"
  tab.click("Take it off")
  expect tab.count(css(".ruling, .placed")) == 0 and tab.is_disabled("Start over")
  tab.click("Undo")
  fill_in(tab, "A...")
  tab.click("Hint")
  expect coach(tab) == "Arcade Angel wasn't number 1 in week 1."
}

test "a hint takes off a wrong In or Out, and leaves the right one beside it" {
  tab = open_tab("/")
  (side, label, left) =
    each(("in", "In for Arcade Angel", "B"), ("out", "Out for Barefoot Radar", "A"))
  rule(tab, "AB", side, 1)
  tab.click("Hint")
  expect coach(tab) == "Your {label} in week 1 is wrong."
  expect tab.attribute(css(".hinted"), "id") == "{side}-1"
  tab.click("Take it off")
  expect tab.texts(css(".ruling")) == [left]
}

test "a hint goes when a ruling is made or removed" {
  tab = open_tab("/")
  for _ in 0..2 {
    tab.click("Hint")
    expect tab.is_visible("Reveal it")
    rule(tab, "B", "in", 1)
    expect not tab.is_visible("Reveal it")
  }
}

test "a hint outlasts a pencil note, but not a change of tape" {
  tab = open_tab("/")
  tab.click("Hint")
  tab.click("Pencil")
  fill_in(tab, "A...")
  expect tab.is_visible("Reveal it")
  tab.click("Next tape")
  expect not tab.is_visible("Reveal it")
}

test "a hint goes when the record that it rested on is undone" {
  tab = open_tab("/")
  fill_in(tab, "D...")
  tab.click("Hint")
  tab.click("Undo")
  expect tab.count(css(".hinted")) == 0
}

test "a hint goes when a record is replaced, in this tab or another" {
  (one, other) = (open_tab("/"), open_tab("/"))
  fill_in(one, "D...")
  wait(1s)
  one.click("Hint")
  expect one.is_visible("Reveal it")
  if each(true, false) { fill_in(one, "A...") } else { fill_in(other, "A...") }
  wait(1s)
  expect drawn(one).starts_with("A...") and not one.is_visible("Reveal it")
}

test "two tabs share their rulings, and one that's made in either ends the other's hint" {
  (one, other) = (open_tab("/"), open_tab("/"))
  fill_in(one, ".... B..F B.D. ..E. ...C")
  one.click("Pick up Chlorine Kiss")
  one.click("Hint")
  if each(true, false) { one.click("Reveal it") }
  wait(1s)
  expect coach(one).contains("Chlorine Kiss")
  rule(other, "B", "in", 1)
  wait(1s)
  expect one.texts(css(".ruling")) == other.texts(css(".ruling"))
  expect one.texts(css("#in-1 .ruling")) == ["B"] and one.is_disabled("Undo")
  expect one.count(css(".cited, .revealed")) == 0 and not coach(one).contains("Chlorine Kiss")
}

test "a hint says why a square needs no remark" {
  tab = open_tab("/")
  strike(tab, "ABCEF", 1, 1)
  tab.reload()
  expect tab.count(css(".struck")) == 5 and tab.count(css(".placed")) == 0
  expect tab.is_enabled("Start over")
  tab.click("Hint")
  expect coach(tab) == "Only one song is left for number 1 in week 1."
  expect tab.attribute(css(".hinted"), "id") == "cell-1-1" and tab.count(css(".cited")) == 0
  tab.click("Reveal it")
  expect drawn(tab) == "D... .... .... .... .... ...."
  rule(tab, "E", "in", 1)
  for position in [2, 3] { strike(tab, "E", 1, position) }
  tab.click("Hint")
  expect coach(tab) == "A song that's In has only one square left: number 4 in week 1."
}

test "a hint doesn't count a week's Ins, though it counts its Outs" {
  tab = open_tab("/")
  rule(tab, "ABDE", "in", 3)
  strike(tab, "ABE", 3, 3)
  tab.click("Hint")
  expect coach(tab)
    == "Your chart and the highlighted remark are enough to settle number 1 in week 2."
  rule(tab, "CF", "out", 3)
  tab.click("Hint")
  expect coach(tab) == "Only one song is left for number 3 in week 3."
}

test "a hint states the rule that a song never returns, when it rests on that" {
  tab = open_tab("/")
  fill_in(tab, "...E B.DF .E..")
  tab.click("Hint")
  expect coach(tab)
    == "A song that drops out never returns. With your chart, that settles number 2 in week 2."
  expect tab.count(css(".cited")) == 0
}

test "revealed rulings are highlighted and put into words, until a record or a ruling changes" {
  tab = open_tab("/")
  fill_in(tab, ".... B..F B.D. ..E. ...C")
  for step in ["Hint", "Reveal it", "Hint"] { tab.click(step) }
  expect coach(tab)
    == "What do your chart and the highlighted remark rule in or out for Deckchair Days?"
  expect tab.texts(css(".cited")) == ["Deckchair Days climbs one place this week."]
  expect tab.count(css(".hinted, .revealed")) == 0
  tab.click("Reveal it")
  tab.press_in(square(1, 1), "shift+a")
  expect coach(tab)
    == "Deckchair Days was on the chart in weeks 5 and 6. "
      + "It wasn't number 1 in week 5, nor number 3 or 4 in week 6."
  expect tab.count(css(".revealed")) == 5
  for id in "in-5 in-6 cell-5-1 cell-6-3 cell-6-4".words() {
    expect tab.texts(css("#{id} .revealed")) == ["D"]
  }

  rule(tab, "B", "in", 1)
  expect tab.count(css(".revealed")) == 0 and coach(tab).starts_with("Choose a square")
}

// The heading and the words of any remark that's highlighted in the transcript.
fn highlighted(tab: BrowserTab) -> Text {
  words = tab.texts(css(".cited")).first() else return ""
  lines = tab.texts(css(".stamp, .cited"))
  " {lines[(lines.find(words) else panic("it's among them")) - 1]}: {words}"
}

test "hints finish the tape, and each says what it's about and what it rests on" {
  set_time_limit(120s)
  (show, number) = each(("breakfast", 1), ("midnight", 1))
  tab = open_tab("/?show={show}&tape={number}")
  titles = tab.texts(css(".crate b"))
  var lessons = 0
  for _ in 0..3 * tab.count(css(".square")) {
    if tab.is_disabled("Hint") { break }
    tab.click("Hint")
    said = coach(tab)
    expect tab.count(css(".cited")) == if said.contains("the highlighted remark") { 1 } else { 0 }
    expect announced(tab) == said + highlighted(tab)
    expect tab.count(css(".revealed")) == 0
    if tab.count(css(".hinted")) == 1 {
      id = tab.attribute(css(".hinted"), "id") else panic("a square has an id")
      [_, week, position] = id.split('-').list() else panic("a square's id has three parts")
      expect said.ends_with(" number {position} in week {week}.")
      tab.click("Reveal it")
      continue
    }

    title =
      titles.first_where(title => said.ends_with(" for {title}?")) else panic("it names a song")
    expect said.contains("the highlighted remark") != said.contains("never returns")
    before = tab.texts(css(".ruling"))
    tab.click("Reveal it")
    revealed = tab.texts(css(".revealed"))
    expect coach(tab).starts_with("{title} was")
      and revealed.all(letter => title.starts_with(letter))
    expect not revealed.is_empty() and tab.texts(css(".ruling:not(.revealed)")) == before
    tab.click("Undo")
    expect tab.texts(css(".ruling")) == before and not coach(tab).starts_with(title)
    tab.click("Redo")
    lessons += 1
  }

  expect coach(tab) == "The chart is restored!" and lessons > 0
  if show == "breakfast" { expect drawn(tab) == first_answer }
}

test "a try that can't work hides a hint's words, until a record is picked up" {
  tab = open_tab("/")
  tab.click("Hint")
  hint = announced(tab)
  tab.click(square(1, 1))
  expect announced(tab) == "Pick up a record first, from the row above the chart."
  expect not tab.is_visible("Reveal it") and tab.count(css(".coach blockquote")) == 0
  expect tab.attribute(css(".hinted"), "id") == "cell-2-1"
  expect tab.texts(css(".cited")) == ["A second straight week at number one for Barefoot Radar."]
  pick_up(tab, 'A')
  expect announced(tab) == hint and tab.is_visible("Reveal it")
}

test "a week that Ins fill makes a return, until a record gives it one song too many" {
  tab = open_tab("/")
  rule(tab, "ABDE", "in", 3)
  for week in [2, 4] { rule(tab, "F", "in", week) }
  expect tab.texts(css(".ruling.wrong")) == ["F"] and tab.texts(css("#in-4 .wrong")) == ["F"]
  expect coach(tab)
    == "Foam Party Blues is back in week 4, but a song that drops out never returns."
  fill_in(tab, ".... .... C...")
  expect tab.count(css(".ruling.wrong")) == 0 and coach(tab) == "Your chart goes against 3 remarks."
}

test "of several clashes, the coach names the one in the earliest week" {
  tab = open_tab("/")
  for week in [5, 2] { rule(tab, "B", "out", week) }
  fill_in(tab, ".... .... .... .... B...")
  fill_in(tab, ".... B...")
  expect tab.texts(css(".ruled-out.wrong")) == ["B", "B"]
  expect coach(tab) == "Your records go against the Out for Barefoot Radar in week 2."
  rule(tab, "B", "out", 2)
  expect coach(tab) == "Your records go against the Out for Barefoot Radar in week 5."
}

test "a broken remark that's out of sight can be brought into view" {
  tab = open_tab("/")
  tab.resize(390, 700)
  fill_in(tab, "C...")
  expect tab.bounding_box(css(".broken")).y > 700.0
  tab.click("Show the remark")
  wait(1s)
  expect tab.bounding_box(css(".broken")).y < 680.0
}

// Whether the remark is quoted in the window, or shows in the transcript, clear of the chart.
fn shows_remark(tab: BrowserTab, height: Int) -> Bool {
  // A quote that's only for a screen reader is a few pixels wide.
  quote = tab.bounding_box(css(".coach blockquote"))
  if quote.width > 100.0 {
    return announced(tab).ends_with(highlighted(tab)) and is_in_view(quote, height)
  }

  is_readable(tab, tab.bounding_box(css(".cited p")), height)
}

// Whether the hint's words, its button and the words of any remark that it rests on are in view.
fn shows_hint(tab: BrowserTab, height: Int) -> Bool {
  wait(100ms)
  tab.bounding_boxes(css(".coach :is(p, button)")).all(box => is_in_view(box, height))
    and (tab.count(css(".cited")) == 0 or shows_remark(tab, height))
}

test "a hint is in view with its button and its remark, even in a short window" {
  set_time_limit(120s)
  (width, height) = each((375, 553), (375, 629), (667, 375), (1280, 585), (390, 800), (1366, 768))
  tab = open_tab("/?show=midnight&tape=19")
  tab.resize(width, height)
  tab.click("Hint")
  expect coach(tab).ends_with("number 6 in week 4.")
  expect tab.texts(css(".cited")) == ["Candy Comet is number six for the second week running."]
  expect shows_hint(tab, height)
  if height >= 768 { expect is_in_view(tab.bounding_box(css(".chart")), height) }
  tab.click("Reveal it")
  expect tab.name_of(square(4, 6)) == "Week 4, number 6: Candy Comet"
}

test "the coach quotes a remark just where the window is too short for the transcript's" {
  set_time_limit(120s)
  (width, height, is_quoted) =
    each((896, 640, false), (896, 639, true), (897, 576, false), (897, 575, true))
  tab = open_tab("/?show=midnight&tape=19")
  tab.resize(width, height)
  tab.click("Hint")
  expect shows_hint(tab, height)
  expect (tab.bounding_box(css(".coach blockquote")).width > 100.0) == is_quoted

  // Scrolling to the end takes the desk off the top, unless it's pinned or the page all fits.
  tab.scroll_by(css(".coach"), 0.0, 5000.0)
  wait(1s)
  if width == 896 {
    expect (tab.bounding_box(css(".desk")).y == 0.0) == (height == 640)
  }

  if height == 576 { expect tab.bounding_box(css(".studio")).y == 0.0 }
}

test "a warning is in view in a short laptop window, with no scrolling" {
  tab = open_tab("/?show=midnight&tape=19")
  tab.resize(1280, 585)
  fill_in(tab, ". . . . C")
  expect coach(tab) == "Your chart goes against 1 remark."
  expect tab.bounding_box(css(".studio")).y == 0.0
  expect is_in_view(tab.bounding_box(css(".coach")), 585)
}

// The least width and height, each side of every change of layout, and a large window.
const widths: List<Int> = [320, 480, 481, 896, 897, 1152, 1153, 1920]
const heights: List<Int> = [375, 575, 576, 639, 640, 1080]

test "every kind of hint is in view in any window, wherever the page was scrolled to" {
  set_time_limit(480s)
  seed = each(1, 2, 3)
  var rng = random.new(seed)
  tab = open_tab("/?show={Show.all[seed - 1].name}&tape=19")

  // The first hints take off a wrong record and a wrong ruling.
  fill_in(tab, "AB")
  rule(tab, "AB", "out", 2)
  rule(tab, "AB", "in", 3)
  while tab.is_enabled("Hint") {
    for _ in 0..2 {
      width = if rng.below(4) > 0 { widths[rng.below(widths.size)] } else { 320 + rng.below(1100) }
      height = if rng.below(4) > 0 {
        heights[rng.below(heights.size)]
      } else {
        375 + rng.below(400)
      }

      tab.resize(width, height)
      tab.scroll_by(css(".coach"), 0.0, F64(rng.below(3000) - 1500))
      tab.press("?")
      expect shows_hint(tab, height)
    }

    tab.click(css(".coach button"))
  }
}
