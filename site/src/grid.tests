import test_tabs { BrowserTab, css, open_tab }
import ./player { coach, drawn, fill_in, pick_up, square, strike }

with test_tabs

const blank = ".... .... .... .... .... ...."

fn strikes(tab: BrowserTab) -> Text { tab.texts(css(".struck")).join("") }

test "a strike is made and removed by a click, a tap or a key, and is read out" {
  tab = open_tab("/")
  way = each("click", "tap", "key")
  tab.press_in(square(1, 1), "shift+a")
  if way == "key" { tab.press("x") } else { tab.click("Strike") }
  pick_up(tab, 'C')
  for label in ["maybe Arcade Angel; struck: Chlorine Kiss", "maybe Arcade Angel"] {
    match way {
      "click" => tab.click(square(1, 1))
      "tap" => tab.tap(square(1, 1))
      else => tab.press_in(square(1, 1), "c")
    }

    expect tab.name_of(square(1, 1)) == "Week 1, number 1: {label}"
  }
}

test "strikes place no record, outlast a reload, and go with Erase or Start over" {
  tab = open_tab("/")
  strike(tab, "FABCE", 1, 1)
  tab.reload()
  expect strikes(tab) == "ABCEF" and drawn(tab) == blank
  tab.click("Start over")
  tab.click("Clear the chart")
  expect strikes(tab) == "" and tab.is_disabled("Start over")
  tab.click("Undo")
  fill_in(tab, "D")
  expect strikes(tab) == ""
  tab.press_in(square(1, 1), "backspace")
  expect strikes(tab) == "ABCEF"
  tab.press("backspace")
  expect strikes(tab) == "" and tab.is_disabled("Start over")
}

test "a strike hides its note, and the pencil says why it can't go there" {
  tab = open_tab("/")
  tab.press_in(square(1, 2), "shift+c")
  strike(tab, "C", 1, 2)
  tab.right_click(square(1, 2))
  expect coach(tab) == "You've struck Chlorine Kiss from number 2 in week 1."
  expect tab.count(css(".note")) == 0
  tab.click("Undo")
  expect tab.texts(css(".note")) == ["C"] and strikes(tab) == ""
}

test "a record in a struck square turns the strike red, until one of them is taken off" {
  tab = open_tab("/")
  strike(tab, "DE", 3, 3)
  expect tab.texts(css(".broken")) == ["At number three, turn it up for Deckchair Days."]
  fill_in(tab, ".... .... ..D.")
  expect tab.texts(css(".struck.wrong")) == ["D"] and tab.count(css(".broken")) == 0
  expect tab.name_of(square(3, 3)) == "Week 3, number 3: Deckchair Days, against your strike"
  expect coach(tab)
    == "Your records go against the strike for Deckchair Days at number 3 in week 3."
  for key in ["x", "a"] { tab.press_in(square(3, 3), key) }
  expect coach(tab) == "That square already has Deckchair Days."
  strike(tab, "D", 3, 3)
  expect strikes(tab) == "" and drawn(tab) == ".... .... ..D. .... .... ...."
}
