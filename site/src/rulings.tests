// Making rulings on the page, and what follows from them there.
import test_tabs { BrowserTab, css, open_tab }
import ./player { blank, coach, drawn, fill_in, first_answer, pick_up, rule, square, strike, tray }

with test_tabs

const dropped_off = "Hankies out. Foam Party Blues has just dropped off the chart."

fn strikes(tab: BrowserTab) -> Text { tab.texts(css(".struck")).join("") }

test "a strike is made and removed by a click, a tap or a key, and is read out" {
  tab = open_tab("/")
  way = each("click", "tap", "key")
  tab.press_in(square(1, 1), "shift+a")
  if way == "key" { tab.press("x") } else { tab.click("Strike") }
  pick_up(tab, 'C')
  for label in ["maybe Arcade Angel; struck: Chlorine Kiss", "maybe Arcade Angel"] {
    match way {
      "click" => tab.click(square(1, 1))
      "tap" => tab.tap(square(1, 1))
      else => tab.press_in(square(1, 1), "c")
    }

    expect tab.name_of(square(1, 1)) == "Week 1, number 1: {label}"
  }
}

test "strikes place no record, outlast a reload, and go with Erase or Start over" {
  tab = open_tab("/")
  strike(tab, "FABCE", 1, 1)
  tab.reload()
  expect strikes(tab) == "ABCEF" and drawn(tab) == blank
  tab.click("Start over")
  tab.click("Clear the chart")
  expect strikes(tab) == "" and tab.is_disabled("Start over")
  tab.click("Undo")
  fill_in(tab, "D")
  expect strikes(tab) == ""
  tab.press_in(square(1, 1), "backspace")
  expect strikes(tab) == "ABCEF"
  tab.press("backspace")
  expect strikes(tab) == "" and tab.is_disabled("Start over")
}

test "a strike hides its note, and the pencil says why it can't go there" {
  tab = open_tab("/")
  tab.press_in(square(1, 2), "shift+c")
  strike(tab, "C", 1, 2)
  tab.right_click(square(1, 2))
  expect coach(tab) == "You've struck Chlorine Kiss from number 2 in week 1."
  expect tab.count(css(".note")) == 0
  tab.click("Undo")
  expect tab.texts(css(".note")) == ["C"] and strikes(tab) == ""
}

test "a record in a struck square turns the strike red, until one of them is taken off" {
  tab = open_tab("/")
  strike(tab, "DE", 3, 3)
  expect tab.texts(css(".broken")) == ["At number three, turn it up for Deckchair Days."]
  fill_in(tab, ".... .... ..D.")
  expect tab.texts(css(".struck.wrong")) == ["D"] and tab.count(css(".broken")) == 0
  expect tab.name_of(square(3, 3)) == "Week 3, number 3: Deckchair Days, against your strike"
  expect coach(tab)
    == "Your records go against the strike for Deckchair Days at number 3 in week 3."
  for key in ["x", "a"] { tab.press_in(square(3, 3), key) }
  expect coach(tab) == "That square already has Deckchair Days."
  strike(tab, "D", 3, 3)
  expect strikes(tab) == "" and drawn(tab) == ".... .... ..D. .... .... ...."
}

test "an In or an Out is made and removed by a click, a tap or a key, and is read out" {
  tab = open_tab("/")
  (way, (side, label)) = (each("click", "tap", "key"), each(("in", "In"), ("out", "Out")))
  pick_up(tab, 'C')
  for contents in ["Chlorine Kiss", "none"] {
    match way {
      "click" => tab.click(tray(side, 2))
      "tap" => tab.tap(tray(side, 2))
      else => tab.press_in(tray(side, 2), "c")
    }

    expect tab.name_of(tray(side, 2)) == "Week 2, {label}: {contents}"
  }
}

test "the arrows reach the trays, and Backspace clears just one" {
  tab = open_tab("/")
  tab.focus(square(1, 4))
  for key in "down left a b right c down down d e up left down f".words() { tab.press(key) }
  tab.reload()
  expect tab.texts(css(".ruled-in")).join("") == "ABC"
  expect tab.texts(css(".ruled-out")).join("") == "FDE"
  tab.press_in(tray("out", 2), "backspace")
  expect tab.texts(css(".ruling")).join("") == "ABCF"
  for key in ["up", "up"] { tab.press(key) }
  expect tab.is_focused(square(2, 4)) and drawn(tab) == blank
}

test "a record that's dropped on a tray is ruled, and dropping it again leaves it" {
  tab = open_tab("/")
  for _ in 0..2 {
    tab.drag("Pick up Echo Motel", tray("out", 1))
    expect tab.texts(css("#out-1 .ruling")) == ["E"]
  }
}

test "an In and an Out tick a remark, and an In replaces an Out in one move" {
  tab = open_tab("/")
  rule(tab, "F", "in", 2)
  rule(tab, "F", "out", 3)
  expect tab.texts(css(".kept")) == [dropped_off] and tab.count(css(".remark.open")) == 13
  rule(tab, "F", "in", 3)
  expect tab.count(css(".ruled-out")) == 0 and tab.texts(css(".broken")) == [dropped_off]
  tab.click("Undo")
  expect tab.texts(css("#in-3 .ruling")) == [] and tab.texts(css("#out-3 .ruling")) == ["F"]
  expect tab.texts(css(".kept")) == [dropped_off]
  tab.click("Redo")
  expect tab.texts(css(".broken")) == [dropped_off]
}

test "an Out gives a record a tail, and a later In or record is a return" {
  tab = open_tab("/")
  warning = "Foam Party Blues is back in week 5, but a song that drops out never returns."
  fill_in(tab, ".... ...F")
  rule(tab, "F", "out", 3)
  expect tab.attribute(css(".lines .tail"), "d") == "M150 350C200 350 192 350 192 400"
  rule(tab, "F", "in", 5)
  expect tab.texts(css(".ruling.wrong")) == ["F"] and coach(tab) == warning
  expect tab.name_of(tray("in", 5)) == "Week 5, In: Foam Party Blues (back after dropping out)"
  expect tab.count(css(".broken")) == 0
  rule(tab, "F", "in", 5)
  fill_in(tab, ".... .... .... .... F...")
  expect tab.attribute(css(".wrong"), "id") == "cell-5-1" and coach(tab) == warning
}

test "an Out hides its song's notes, and the pencil says why it can't go there" {
  tab = open_tab("/")
  tab.click("Pencil")
  fill_in(tab, ".C..")
  rule(tab, "C", "out", 1)
  expect tab.count(css(".note")) == 0
  fill_in(tab, "..C.")
  expect coach(tab) == "You've ruled Chlorine Kiss Out for week 1."
  rule(tab, "C", "out", 1)
  expect tab.texts(css("#cell-1-2 .note")) == ["C"] and tab.count(css(".note")) == 1
  empty = open_tab("/", browser: "another")
  for each_tab in [tab, empty] { each_tab.click("Hint") }
  expect coach(tab) == coach(empty) and tab.texts(css(".cited")) == empty.texts(css(".cited"))
}

test "an Out that the records go against is red, counts for nothing, and doesn't stop a win" {
  tab = open_tab("/")
  rule(tab, "B", "out", 2)
  strike(tab, "B", 1, 1)
  fill_in(tab, ".... B... B...")
  expect tab.texts(css(".ruling.wrong")) == ["B"]
  expect tab.name_of(tray("out", 2)) == "Week 2, Out: Barefoot Radar (against your records)"
  expect coach(tab) == "Your records go against the Out for Barefoot Radar in week 2."
  expect tab.texts(css(".kept")) == ["A second straight week at number one for Barefoot Radar."]
  fill_in(tab, "DBFE .EDF .EDA BDEC BEDC BDEC")
  expect drawn(tab) == first_answer and coach(tab) == "The chart is restored!"
  strike(tab, "A", 1, 1)
  expect tab.count(css(".ruling, .tray")) == 0 and coach(tab) == "The chart is restored!"
  tab.click("Undo")
  expect tab.texts(css(".ruled-out")) == ["B"]
}

test "the keys still work when a restored chart takes away the tray that had the focus" {
  tab = open_tab("/")
  fill_in(tab, first_answer)
  tab.click("Undo")
  tab.press_in(tray("out", 3), "ctrl+shift+z")
  expect tab.attribute(css(`.chart [tabindex="0"]`), "id") == "cell-3-4"
  tab.press("ctrl+z")
  expect tab.count(css(".tray")) == 12
  tab.press("ctrl+shift+z")
  tab.press_in(square(2, 4), "down")
  expect tab.is_focused(square(2, 4))
}

test "filling a week without an In song is a clash, which is named along with a return" {
  tab = open_tab("/")
  rule(tab, "A", "in", 2)
  fill_in(tab, "A... BED. A...")
  expect tab.count(css(".wrong")) == 0
  fill_in(tab, ".... ...F")
  expect tab.texts(css(".ruling.wrong")) == ["A"]
  expect coach(tab)
    == "Arcade Angel is back in week 3, but a song that drops out never returns. "
      + "Your records go against the In for Arcade Angel in week 2."
}

test "four Ins fill a Top 4 week, for ticks, tails and returns, and the page adds no Out" {
  tab = open_tab("/")
  fill_in(tab, ".... ...F")
  rule(tab, "ABD", "in", 3)
  expect tab.texts(css(".remark.open")).has(dropped_off)
  rule(tab, "E", "in", 3)
  expect tab.texts(css(".kept")).has(dropped_off) and tab.count(css(".ruled-out")) == 0
  expect tab.attribute(css(".lines .tail"), "d") == "M150 350C200 350 192 350 192 400"
  fill_in(tab, ".... .... .... ...F")
  expect tab.attribute(css(".wrong"), "id") == "cell-4-4" and tab.count(css(".tail")) == 2
  expect coach(tab)
    == "Foam Party Blues is back in week 4, but a song that drops out never returns."
  rule(tab, "E", "in", 3)
  expect tab.texts(css(".remark.open")).has(dropped_off)
  expect tab.count(css(".tail, .wrong, .trouble")) == 0
}

test "a song that's placed and In counts once, and a week with too many isn't full" {
  tab = open_tab("/")
  fill_in(tab, ".... ...F B.D.")
  rule(tab, "AB", "in", 3)
  expect tab.texts(css(".remark.open")).has(dropped_off)
  rule(tab, "E", "in", 3)
  expect tab.texts(css(".kept")).has(dropped_off)
  rule(tab, "C", "in", 3)
  expect tab.texts(css(".remark.open")).has(dropped_off) and tab.count(css(".wrong")) == 0
}
